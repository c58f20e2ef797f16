import random
import ./game { Game, screen_after }
import ./grounds { Ground }
import ./helpers { figures_under, orders_in, random_turns, single_spaced }
import ./keystrokes { backspace, down, page_up, to_row, up }
import ./wrecks

// The figures in the first `count` rows below this title.
fn table_on(screen: Str, title: Str, count: Size) -> List<List<Text>> {
  lines = screen.lines()
  at = lines.find_where(line => line.starts_with("{title} ")) else panic("no {title} in {screen}")
  lines[at + 1..at + 1 + count].map(row => figures_under(lines[at], row))
}

// Checks each row of sums that's on the screen with its headings.
fn expect_lined_up(screen: Str) {
  var headings = "", rows = 0
  for line in screen.lines() {
    if line.contains("= spare") { headings = line }
    if headings.is_empty() or orders_in([Text(line)]).is_empty() { continue }

    figures = figures_under(headings, line)
    expect figures[..7].all(figure => not figure.is_empty() and not figure.ends_with(" "))
    expect figures[7].starts_with("  ") and not figures[7].starts_with("   ")
    expect ["lands", "SPILLS", "rests", "hangs", " m"].any(end => figures[7].ends_with(end))
    rows += 1
  }

  expect rows > 0
}

test "a landing and a spill are both logged" {
  landing = screen_after("65\r-15\r")
  expect landing.contains("A lands gently, with 3 1/3 kg to spare.")
  expect landing.contains("All the gold is aboard")
  expect screen_after("65\r\r").contains("A bolts: 13 1/3 kg to spare is over 10.")
}

test "an earlier turn keeps its own sums on the screen" {
  expect single_spaced(screen_after("65\r-15\r"))
    .contains("= spare A +65 65 2 32 1/2 30 0 +2 1/2 10→5 m Turn 2")
}

test "the screen has the latest turn's log, and the slate had the same sums" (seed: u64) {
  wreck = each(0..wrecks.all.size)
  var game = Game.new_at(wreck, (80, 40)), dive = wrecks.all[wreck].start_dive()
  for turn, orders in random_turns(dive, seed) {
    for at, order in orders {
      if dive.loads[at].depth > 0 { _ = game.press("{order}\t") }
    }

    dive.take_turn(orders)
    for (keys, title) in [("s", Text("Slate")), ("s{up}\r", "Turn {turn + 1}")] {
      sums = log.lines(title, dive.log[turn], :fractions).map(line => line.text).join(" ")
      without_scroll_bar = game.press(keys).replace("┃", "")
      expect single_spaced(without_scroll_bar).contains(single_spaced(sums))
    }
  }
}

test "the log scrolls back to the tip, and a new turn returns it to the end" {
  var game = Game.new_at(0)
  expect not game.press("\r\r\r\r\r\r").contains("At 10 m the water")
  expect game.press("{page_up}{page_up}").contains("At 10 m the water")
  expect game.press("\r").contains("Turn 7    order")
}

test "the long tugs at Tangles 60 stay in their columns" {
  var game = Game.new()
  notation = each("", "d")
  _ = game.press("{to_row(:tangles)}60\r{notation}1000\r4\r")
  (keys, title) = each(("\r", "Turn 1"), ("s", "Slate"))
  expect table_on(game.press(keys), title, 3).map(row => row[5..].join("|"))
    == ["-126 115/126|+43 101/126|  SPILLS", "+126 115/126|+43 101/126|  35→10 m", "0|-69|  rests"]
}

test "a long turn number doesn't push the headings out of their columns" {
  set_time_limit(120s)
  var game = Game.new_at(0)
  for turn in [99, 100, 1000] {
    screen = game.press("\r".repeat(turn - game.app.attempt.dive.log.size))
    expect (turn, table_on(screen, "Turn {turn}", 1)[0].join("|"))
      == (turn, "0|0|2|0|30|0|-30|  rests")
  }
}

test "no row of the slate, the log or the answer slips or wraps at 80 columns" (seed: u64) {
  var rng = random.new(seed), game = Game.new()
  _ = game.press("{to_row(each(Ground.all))}{1 + rng.below(999)}\r{"d".repeat(rng.below(2))}")
  dive = copy game.app.attempt.dive
  _ = game.press("\r".repeat(3 * dive.loads.size))  // These turns bring out the scroll bar.
  for _ in dive.loads { _ = game.press("{rng.below(dive.tank / dive.loads.size)}\t") }

  expect_lined_up(game.press("s"))

  // A turn with many reasons pushes its own headings out of sight.
  logged = game.press("s{up}\r")
  expect_lined_up(if logged.contains("Turn 4  ") { logged } else { game.press(page_up) })
  expect_lined_up(game.press("ay"))
}

test "the slate does the sums before the turn is taken, at the cost of a star" {
  var game = Game.new_at(0)
  forecast = game.press("65\rs")
  expect forecast.contains("+13 1/3  SPILLS") and forecast.contains("Turn 2, par 2")
  expect game.press("-99").contains("Slate: Bag A has only 65 L to vent.")
  expect game.press("{backspace}{backspace}15").contains("+3 1/3  lands")
  expect game.press("s\r").contains("★★☆  All the gold")
}

test "the log takes the slate's place when the dive ends, and a restart has no slate" {
  var game = Game.new_at(0)
  cleared = game.press("s65\r-15\r")
  expect cleared.contains("Turn 1    order") and cleared.contains("Turn 2    order")
  expect cleared.contains("★★☆  All the gold") and not cleared.contains("Slate")
  expect game.press("r") == screen_after("")
  expect game.press("65\r-15\r").contains("★★★  All the gold")
}

test "the s in a mistyped order doesn't bring the slate out, or cost its star" {
  var game = Game.new_at(0)
  screen = game.press("65\r-15litres")
  expect screen.contains("Turn 2, par 2") and screen.contains("A  30 kg    5 m  1½   65 L")
  expect screen.contains("▸-15lit")
  expect not screen.contains("Slate") and screen.contains("Bag A takes one whole number")
  expect game.press("{backspace.repeat(3)}\r").contains("★★★  All the gold")
}

test "s says what's wrong with any bag's order, and can still put the slate away" {
  (order, reason) = each(
    ("-", "Bag A has a sign but no litres."),
    ("4 5", "Bag A takes one whole number"),
    ("12345", "No tank holds that much."),
  )
  refused = screen_after("w{down}\r{order}\t9s")
  expect refused.contains(reason) and not refused.contains("Slate")
  expect refused.contains("▸   +9")

  expect screen_after("s{order}").contains("Slate: {reason}")
  expect not screen_after("s{order}s").contains("Slate")
}

test "a refusal is shown until the next key" {
  expect screen_after("500\r").contains("the tank has only 100 L")
  expect not screen_after("500\r{backspace}").contains("the tank has only")
}

test "the player is told when there's too little air left" {
  expect screen_after("50\r-50\r").contains("The tank can no longer lift A.")
  expect screen_after("w{down}\r80\r\r").contains("The tank can no longer lift B.")
  expect not screen_after(each("60\r", "w{down}\r79\r\r")).contains("no longer lift")
}

test "after a spill the rest can be raised, and choosing the wreck then starts it afresh" {
  var game = Game.new_at(1)
  spilled = game.press("70\r130\r")
  expect spilled.contains("A bolts") and spilled.contains("You can raise the rest.")
  over = game.press("\r-65\r")
  expect over.contains("B lands gently, with 3 1/3 kg to spare.")
  expect over.contains("tank 0 L  bags 0  vented 200") and over.contains("Some of the gold is lost")
  expect single_spaced(game.press("w\r")).starts_with("The Herring Smack Turn 1, par 3")
}

test "a is mentioned however a dive is lost, and then shows the answer" {
  var game = Game.new()
  (keys, reason) = each(
    (Text("\r65\r\r"), "Some of the gold is lost. The log shows why."),
    ("\r50\r-50\r", "The tank can no longer lift A."),
    ("{down}\r70\r\r", "A chest spilled. You can raise the rest."),
  )
  expect game.press(keys).lines()[22] == "{reason} Press r to retry, a for the answer."
  expect game.press("ay").contains("That clears the wreck")
}

test "a turn is played back in the picture, and then the screen is still" {
  var game = Game.new_at(0)
  expect game.press("65\r").lines().any(line => line.starts_with("10 m") and line.contains("[A]"))
  for _ in 0..20 {
    game.session.advance(70ms)
    _ = game.press("")
  }

  expect game.press("").lines().any(line => line.starts_with(" 5 m") and line.contains("[A]"))
  expect game.session.next_timeout() is none
}

test "a narrow terminal keeps the numbers, and leaves out the picture" {
  var narrow = Game.new((each(60, 79), 24))
  expect screen_after("").contains("[A]")
  expect not narrow.press("\r").contains("[A]") and narrow.press("").contains("A  30 kg   10 m")
}
