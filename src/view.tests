// A Session runs the view with no terminal.

type Game { app: App, session: ui.Session }

fn Game.new(size: (Int, Int) = (80, 24)) -> Game {
  Game { app: App.new(), session: ui.Session.new(size) }
}

// Types these keys, and returns the text on the screen.
fn Game.press(edit self, keys: Str) -> Text {
  @session.send_keys(keys)
  frame = @session.render((edit provider) => with ui.View = edit provider { show(edit @app) })
  frame.text()
}

fn screen_after(keys: Str) -> Text {
  var game = Game.new()
  game.press(keys)
}

test "a dive shows everything that the lift depends on, and where the air is" {
  screen = screen_after("65\r-1")
  expect screen.contains("A  30 kg    5 m  1½   65 L ▸   -1")
  expect screen.contains("tank 35 L  bags 65  vented 0")
  expect screen.contains("Turn 2, par 2")
}

test "a landing and a spill are both logged" {
  landing = screen_after("65\r-15 ")
  expect landing.contains("A lands gently, with 3 1/3 kg to spare.")
  expect landing.contains("All the gold is aboard")
  expect screen_after("65\r\r").contains("A bolts: 13 1/3 kg to spare is over 10.")
}

test "a refusal is shown until the next key" {
  expect screen_after("500\r").contains("the tank has only 100 L")
  expect not screen_after("500\r\x7f").contains("the tank has only")
}

test "a narrow terminal keeps the numbers, and leaves out the picture" {
  var narrow = Game.new((60, 24))
  expect screen_after("").contains("[A]")
  expect not narrow.press("").contains("[A]") and narrow.press("").contains("A  30 kg   10 m")
}

test "a screen of any size can be drawn" (columns: u8, rows: u8) {
  var game = Game.new((Int(columns), Int(rows)))
  _ = game.press("65\r")
}
