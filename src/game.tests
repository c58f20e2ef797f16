// Plays the game with no terminal, and reads its screen, for the tests of the screens and keys.
import extra/term_ui as ui
import ./app { App }
import ./grounds { Ground }
import ./helpers { single_spaced }
import ./keystrokes { down }
import ./load { Order }
import ./terminal_input { Translator }
import ./view

pub data Game { app: App, session: ui.Session, translator: Translator = Translator {} }

pub fn Game.new(size: (Int, Int) = (80, 24)) -> Game {
  Game { app: App.new(), session: ui.Session.new(size) }
}

// A game in which the dive at this wreck has just been opened.
pub fn Game.new_at(wreck: Size, size: (Int, Int) = (80, 24)) -> Game {
  var game = Game.new(size)
  _ = game.press("{down.repeat(wreck)}\r")
  game
}

// Types these keys, and returns the text on the screen.
pub fn Game.press(edit self, keys: Str) -> Text {
  @session.send_keys(@translator.translate(copy keys.bytes).utf8_lossy())
  frame = @session.render((edit provider) => with ui.View = edit provider { view.show(edit @app) })
  frame.text()
}

// Types each turn's orders for the bags that are in the water, and returns the screen.
pub fn Game.play(edit self, turns: [List<Order>]) -> Text {
  for orders in turns {
    loads = copy @app.attempt.dive.loads
    for at, order in orders {
      if loads[at].depth > 0 { _ = @press("{order}\r") }
    }
  }

  @press("")
}

pub fn Game.is_asking(edit self) -> Bool { @press("").contains("Press y for yes") }

pub fn Game.is_at_answer(edit self) -> Bool { @press("").contains("This is not your dive.") }

// Scrolls through the answer that's on the screen, and returns its rows.
pub fn Game.read_answer(edit self) -> List<Text> {
  var rows = @press("").lines()[1..22].map(row => single_spaced(row.replace("┃", "")))
  while not rows.any(row => row.starts_with("That clears the wreck")) {
    rows.push(single_spaced(@press(down).lines()[21].replace("┃", "")))
  }

  rows.filter(row => not row.is_empty())
}

// The screen after these keys are typed at the first wreck.
pub fn screen_after(keys: Str) -> Text {
  var game = Game.new()
  game.press("\r{keys}")
}

// A ground's row in the list.
pub fn row_of(screen: Str, ground: Ground) -> Text {
  rows = screen.lines().map(line => single_spaced(line))
  rows.first_where(row => row.starts_with(ground.title)) else panic("no row in {screen}")
}

// The rows beside the picture on an 80 by 24 screen, without the blank ones.
pub fn gauges_on(screen: Str) -> List<Text> {
  rows = screen.lines()[1..13].map(row => row.pad_end(80).char_list()[45..].map(cell => "{cell}"))
  rows.map(cells => single_spaced(cells.join(""))).filter(row => not row.is_empty())
}

// What the question on the screen says.
pub fn question_on(screen: Str) -> Text {
  single_spaced(screen.lines().filter_map(line => line.split_text("│").get(1)).join(" "))
}

// Whether one of the screen's lines reads like this, apart from its padding.
pub fn has_line(screen: Str, text: Str) -> Bool {
  screen.lines().any(line => single_spaced(line.replace("┃", "")) == text)
}
