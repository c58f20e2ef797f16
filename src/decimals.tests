// What d does, on every screen.
import random
import ./game { Game, has_line, row_of, screen_after }
import ./helpers { single_spaced }
import ./keystrokes { backspace, down, escape, page_up, pasted, to_row }
import ./wrecks

test "d writes a turn that's already in the log in decimals, and again in fractions" {
  var game = Game.new_at(0)
  before = game.press("65\r")
  expect has_line(before, "A +65 65 2 32 1/2 30 0 +2 1/2 10→5 m")
  expect has_line(game.press("d"), "A +65 65 2 32.5 30 0 +2.5 10→5 m")
  expect game.press("d") == before
}

test "decimals cost no star" {
  screen = screen_after("d61\r-13\r")
  expect has_line(screen, "A +61 61 2 30.5 30 0 +0.5 10→5 m")
  expect has_line(screen, "A -13 48 1.5 32 30 0 +2 lands")
  expect screen.contains("★★★  All the gold")
}

test "d writes the slate and a spill in decimals" {
  var game = Game.new_at(0)
  expect has_line(game.press("59sd"), "A +59 59 2 29.5 30 0 -0.5 rests")
  spilled = game.press("{backspace}{backspace}85\r")
  expect has_line(spilled, "A +85 85 2 42.5 30 0 +12.5 SPILLS")
  expect spilled.contains("A bolts: 12.5 kg to spare is over 10.")
}

test "d writes a tug and its reason in decimals" {
  var game = Game.new_at(3)
  screen = game.press("d101\r210\r")
  expect has_line(screen, "A +101 101 2.5 40.4 20 -15.2 +5.2 15→10 m")
  expect has_line(screen, "B +210 210 3 70 80 +15.2 +5.2 20→15 m")
  expect has_line(screen, "A tugs B: (20.4 - (-10)) ÷ 2 = 15.2 kg")
}

test "d works at the answer, which stays open, and the choice goes back to the dive" {
  var game = Game.new()
  _ = game.press("{to_row(:shallows)}9\rayd")
  expect game.is_at_answer()
  rows = game.read_answer().filter(row => row.starts_with("A ")).map(row => row.words().list())
  expect rows[0][4] == "68.5" and rows[0][7] == "+0.5" and rows[1][3] == "1.5"
  _ = game.press(escape)
  expect single_spaced(game.press("137\r")).contains("A +137 137 2 68.5 ")
}

test "decimals last through a restart and to another wreck, but not to a new game" {
  screen = screen_after("drw{down}\r41\r123\r")
  expect single_spaced(screen).contains("A +41 41 2 20.5 20 ")
  expect single_spaced(screen).contains("B +123 123 3 41 40 ")
  expect single_spaced(screen_after("w{down}\r41\r123\r")).contains("A +41 41 2 20 1/2 20 ")
}

test "d isn't typed into an order, and only means no at a question" {
  var game = Game.new_at(0)
  expect game.press("6d5").contains("▸  +65")
  before = game.press("\r")
  expect game.press("rd") == before and not game.is_asking()
  expect before.contains("Turn 2, par 2") and before.contains("32.5")
}

test "a pasted d, or a capital one, goes into the order and switches nothing" {
  screen = screen_after("65\r{each(pasted("d"), Text("D"))}\r")
  expect screen.contains("Turn 2, par 2") and screen.contains("Bag A takes one whole number")
  expect screen.contains("32 1/2")
}

test "d works once a dive is won or lost, and leaves a third of a kilogram exact" {
  expect has_line(screen_after("61\r-13\rd"), "A +61 61 2 30.5 30 0 +0.5 10→5 m")
  expect screen_after("85\rd").contains("A bolts: 12.5 kg to spare is over 10.")
  landed = screen_after("65\r-15\rd")
  expect has_line(landed, "A -15 50 1.5 33 1/3 30 0 +3 1/3 lands")
  expect has_line(landed, "A lands gently, with 3 1/3 kg to spare.")
}

test "d switches nothing on the list or the rules page, and is typed into a ground's number" {
  var game = Game.new()
  before = game.press(each("", "\r65\rw", "\r65\r?", "\r65\ray?"))
  app = copy game.app
  expect game.press("d") == before and game.app == app

  var typing = Game.new()
  expect row_of(typing.press("{to_row(:deeps)}4d"), :deeps).starts_with("Deeps 4d ")
  expect typing.app.notation is :fractions
}

test "the hints say what d would switch to" {
  (keys, others) = each(("", "s slate  a answer  r restart  w wrecks"), ("ay", "escape back"))
  expect screen_after(keys).lines()[23] == "{others}  d decimals  ? rules  q quit"
  expect screen_after("{keys}d").lines()[23] == "{others}  d fractions  ? rules  q quit"
}

test "d leaves the picture, the bags' rows, the tip and a refusal as they are" {
  var game = Game.new_at(0)
  before = game.press("65\r500\r").lines()
  after = game.press("d").lines()
  changed = List.filled_by(23, at => at).filter(at => before[at] != after[at])
  expect changed.map(at => single_spaced(after[at])) == ["A +65 65 2 32.5 30 0 +2.5 10→5 m"]
}

test "d doesn't scroll the log or the answer" {
  var game = Game.new()
  before = game.press(each("\r59{"\r".repeat(20)}{page_up}", "{to_row(:tows)}2\ray{down}{down}"))
  after = game.press("d")
  expect after.contains(".5") and after.contains("┃")
  for at, line in before.lines() {
    if line.starts_with("Turn") { expect after.lines()[at] == line }
  }

  expect game.press("d") == before
}

test "a game with d pressed here and there is the same game" (seed: u64) {
  wreck = each(0..wrecks.all.size)
  var rng = random.new(seed), plain = Game.new_at(wreck), switched = Game.new_at(wreck)
  var keys = List<Text>()
  for orders in wrecks.all[wreck].answer {
    for order in orders { keys.extend(["{order}", "\r"]) }
  }

  for _ in 0..rng.below(3) {
    keys.insert(rng.below(keys.size), ["s", "\t", "x", "9999", "ry"][rng.below(5)])
  }

  var presses = 0
  for key in keys {
    count = rng.below(3)
    presses += count
    _ = plain.press(key)
    _ = switched.press(key + "d".repeat(count))
    expect switched.app.attempt == plain.app.attempt and switched.app.stars == plain.app.stars
    expect (switched.app.notation is :decimals) == (presses % 2 == 1)
  }

  expect switched.press("d".repeat(presses % 2)) == plain.press("")
}
