import ./game { Game, question_on, row_of }
import ./grounds { Ground }
import ./helpers { orders_in, single_spaced }
import ./keystrokes {
  all_keys, ctrl_c, ctrl_z, down, escape, left, page_up, to_row, up, wheel_down, wheel_up,
}
import ./log
import ./wrecks

fn Game.type_answer(edit self, rows: [Text]) -> Text {
  @press(orders_in(rows).map(order => "{order}\r").join(""))
}

fn expect_answer_to_earn_one_star(ground: Ground, number: Int) -> Game {
  var game = Game.new()
  expect game.press("{to_row(ground)}{number}\ray")
    .contains("The answer to {ground.title} {number}.")
  rows = game.read_answer()
  _ = game.press(escape)
  expect game.type_answer(rows).contains("★☆☆  All the gold")

  dive = game.app.attempt.dive
  expect dive.log.size == game.app.attempt.wreck.par() and 5 <= dive.stored <= 40
  var logged = List<Text>()
  for at, moves in dive.log {
    logged.append(log.lines("Turn {at + 1}", moves, :fractions).map(line => line.text))
  }

  expect rows[1..rows.size - 1].join(" ") == single_spaced(logged.join(" "))
  game
}

test "the answer on the screen clears a wreck in par, with the same sums" (number: grounds.Number) {
  _ = expect_answer_to_earn_one_star(each(Ground.all), number)
}

test "after the answer to Tows 999 is typed, the row stays at 999 with one star" {
  var game = expect_answer_to_earn_one_star(:tows, 999)
  row = row_of(game.press("w"), :tows)
  expect row.starts_with("Tows 999 ") and row.ends_with("★☆☆")
}

test "an answer that was learned in another game costs nothing" {
  var first = Game.new(), second = Game.new()
  _ = first.press("{to_row(:tangles)}30\ray")
  _ = second.press("{to_row(:tangles)}30\r")
  expect second.type_answer(first.read_answer()).contains("★★★  All the gold")

  list = second.press("w")
  expect row_of(list, :tangles).starts_with("Tangles 31 ")
    and row_of(list, :tangles).ends_with("☆☆☆")
  expect list.contains("0 of 24 stars, and 3 in open water")
  row = row_of(second.press(left), :tangles)
  expect row.starts_with("Tangles 30 ") and row.ends_with("★★★")
}

test "a says its cost, no costs nothing, and yes leaves the stars that were won" {
  var game = Game.new_at(0)
  expect question_on(game.press("65\r-15a"))
    .contains("until you quit, clearing The Rowing Boat would earn one star at most.")
  won = game.press("n\r")
  expect won.contains("★★★  All the gold")

  _ = game.press("ay")
  expect game.is_at_answer() and game.press(escape) == won
  expect game.press("r65\r-15\r").contains("★☆☆  All the gold")
  expect single_spaced(game.press("w")).contains("The Rowing Boat 1 0 10 m 100 L 2 ★★★")
}

test "the answer takes no orders, is only asked about once, and costs the dive that's under way" {
  var game = Game.new_at(0)
  before = game.press("65\r-15")
  answer = game.press("ay")
  expect answer.contains("Turn 2    order") and answer.contains("in 2 turns")
  expect game.press("7\r") == answer and game.press(escape) == before
  expect game.press("a") == answer and game.press(escape) == before
  expect game.press("\r").contains("★☆☆  All the gold")
}

test "no key or wheel at the answer touches the dive, its refusal or its log's scroll position" {
  var game = Game.new()
  before = game.press(each("\r\r\r\r\r\r\r500\r{page_up}", "{to_row(:tows)}2\r\r\r\r\r7\ts"))
  attempt = copy game.app.attempt
  _ = game.press("ay")
  for key in all_keys() + [wheel_up(18), wheel_down(18), wheel_down(18)] {
    // Ctrl-C quits, and Ctrl-Z suspends, which a Session doesn't come back from.
    if not [ctrl_c, ctrl_z, "q", "?", escape].has(key) { _ = game.press(key) }
  }

  // One of those keys was d, so another brings the fractions back.
  _ = game.press("d")
  expect game.is_at_answer() and game.press(escape) == before
  expect game.app.attempt.dive == attempt.dive and game.app.attempt.entries == attempt.entries
}

test "an answer costs its own wreck's stars after a visit elsewhere, and no other wreck's" {
  var game = Game.new()
  _ = game.press("{to_row(:shallows)}7\ray")
  _ = game.press(escape)
  for (keys, wreck, stars) in [
    (Text("w8\r"), grounds.wreck(:shallows, 8), "★★★"),
    ("w{down}7\r", grounds.wreck(:deeps, 7), "★★★"),
    ("w{up}{up}\r", wrecks.all[7], "★★★"),
    ("w{down}7\r", grounds.wreck(:shallows, 7), "★☆☆"),
  ] {
    _ = game.press(keys)
    expect game.play(wreck.answer).contains("{stars}  All the gold")
  }
}

test "the rules and q work at the answer" {
  var game = Game.new_at(0)
  answer = game.press("6ay")
  expect game.press("?").contains("How to lift gold") and game.press(escape) == answer
  expect game.press("q").contains("Quit the game?") and game.press(escape) == answer
}
