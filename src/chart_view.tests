import ./game { Game, row_of }
import ./helpers { single_spaced }
import ./keystrokes { backspace, ctrl_h, down, end, home, left, pasted, right, to_row, up }

test "the whole list fits, with the grounds after the eight wrecks, each at its first" {
  var game = Game.new()
  lines = game.press("").lines().map(line => single_spaced(line))
  for at, name in ["The Admiral's Ransom", "Shallows 1", "Deeps 1", "Tangles 1", "Tows 1"] {
    expect lines[15 + at].starts_with("{name} ") and lines[15 + at].ends_with("☆☆☆")
  }

  expect lines[8].starts_with("The Rowing Boat")
  expect lines[21] == "0 of 24 stars, and 0 in open water"
  expect game.press(to_row(:tows)).contains("from 1 to 999, or step it with Left and Right.")
}

test "the chart gives each wreck's own chests, chains, depth, tank and par" {
  var game = Game.new()
  chart = single_spaced(game.press(""))
  expect chart.contains("The Rowing Boat 1 0 10 m 100 L 2 ☆☆☆")
  expect chart.contains("The Leapfrog 3 1 35 m 435 L 6 ☆☆☆")
  expect chart.contains("The Admiral's Ransom 4 2 40 m 800 L 6 ☆☆☆")
}

test "a typed number gives the wreck that its row showed, whatever was played before" {
  var game = Game.new(), other = Game.new()
  row = row_of(game.press("{to_row(:deeps)}412"), :deeps)
  screen = game.press("\r")
  wreck = game.app.attempt.wreck
  expect single_spaced(screen).starts_with("Deeps 412 Turn 1, par {wreck.par()}")
  expect screen.contains("tank {wreck.tank} L") and screen.contains("Share out the tank")
  expect row == "Deeps 412 {wreck.chests.size} 0 {wreck.depth()} m {wreck.tank} L {wreck.par()} ☆☆☆"

  _ = other.press("{to_row(:tows)}7\r")
  expect other.play(grounds.wreck(:tows, 7).answer).contains("★★★")
  expect other.press("w{up}{up}411{right}\r") == screen
}

test "Left and Right stop a ground's number at 1 and 999" {
  var game = Game.new()
  expect row_of(game.press(to_row(:shallows) + left), :shallows).starts_with("Shallows 1 ")
  expect row_of(game.press("999{right}"), :shallows).starts_with("Shallows 999 ")
  expect row_of(game.press(left), :shallows).starts_with("Shallows 998 ")
}

test "1000 is refused and stays, and Backspace makes it 100" {
  var game = Game.new()
  refused = game.press("{to_row(:shallows)}1000\r")
  expect row_of(refused, :shallows) == "Shallows 1000 - - - - - -"
  expect refused.contains("The wrecks are numbered 1 to 999.")
  expect not game.press(each(backspace, ctrl_h)).contains("numbered 1 to 999")
  expect game.press("\r").starts_with("Shallows 100 ")
}

test "a bad number is refused, and leaving its row brings back the one from before" {
  (keys, shown) = each(
    (Text("0"), "0"),
    (Text("4.5"), "4.5"),
    (Text("4w5"), "4w5"),
    (Text(backspace), "-"),
    (pasted("4q\u{200b}\n"), "4q□"),
    (pasted("123456789012345"), "…456789012345"),
  )
  var game = Game.new()
  before = game.press(to_row(:shallows))
  refused = game.press("{keys}\r")
  expect row_of(refused, :shallows).starts_with("Shallows {shown} - ")
  expect refused.lines()[22].contains("1 to 999.")
  expect game.press(down + up) == before
}

test "leaving a row or diving keeps a good number, and the next digit replaces it" {
  var game = Game.new()
  away = each(Text("{down}{up}"), Text("\rw"))
  expect row_of(game.press("{to_row(:deeps)}41{away}"), :deeps).starts_with("Deeps 41 ")
  expect row_of(game.press("0"), :deeps).starts_with("Deeps 0 ")
  expect row_of(game.press(up), :deeps).starts_with("Deeps 41 ")
}

test "the rules and q still work on a ground's row, and keys do nothing on a named wreck's" {
  var game = Game.new()
  top = game.press("")
  expect game.press("5{right}{backspace}") == top
  typing = game.press("{to_row(:tows)}4")
  expect game.press("?").contains("How to lift gold") and game.press("?") == typing
  _ = game.press("q")
  expect game.session.has_quit()
}

test "End and Home go to the last and first rows, and a dive's shortcuts are typed into a number" {
  var game = Game.new()
  refused = game.press("{end}sarw\r")
  expect row_of(refused, :tows) == "Tows sarw - - - - - -"
  expect refused.contains("That isn't a whole number from 1 to 999.")
  expect row_of(game.press(home), :tows) == "Tows 1 2 1 35 m 726 L 6 ☆☆☆"
  expect game.press("\r").starts_with("The Rowing Boat")
}

test "each numbered wreck keeps its own stars, apart from the 24, and q counts both" {
  var game = Game.new_at(0)
  _ = game.press("65\r-15\rw{down.repeat(7)}5\rss")
  expect game.play(grounds.wreck(:shallows, 5).answer).contains("★★☆  All the gold")
  list = game.press("w")
  expect list.contains("3 of 24 stars, and 2 in open water")
  expect row_of(list, :shallows).starts_with("Shallows 6 ")
    and row_of(list, :shallows).ends_with("☆☆☆")
  expect row_of(game.press(left), :shallows).ends_with("★★☆")
  expect row_of(game.press("{down}5"), :deeps).ends_with("☆☆☆")
  expect single_spaced(game.press("\r1q")).contains("Your 5 stars")
}

test "the list stays on the last of the eight wrecks once it's cleared" {
  var game = Game.new_at(7)
  _ = game.play(wrecks.all[7].answer)
  expect game.press("w\r").starts_with("The Admiral's Ransom")
}
