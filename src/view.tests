import random
import unicode
import ./game { Game, gauges_on, has_line, row_of, screen_after }
import ./helpers { meaning, orders_in, single_spaced }
import ./keystrokes {
  backspace, ctrl_h, down, escape, left, on_keypad, page_up, pasted, right, shift_tab, to_row, up,
  with_alt,
}
import ./wrecks

test "each key that chooses a bag goes its own way" {
  (back, on) = (each(up, left, shift_tab), each(down, right, "\t", "\r"))
  var game = Game.new_at(2)
  _ = game.press("1{on}2{back}{back}3\r")
  expect game.app.attempt.dive.loads.map(load => load.air) == [1, 2, 3]
}

test "a plus takes back a minus, and a key with Alt isn't part of an order" {
  expect screen_after("-65+\r") == screen_after("65\r")
  expect screen_after("6{with_alt("5")}") == screen_after("6")
}

test "Backspace corrects an order on a terminal that sends it as Ctrl-H" {
  expect screen_after("7{ctrl_h}65\r").contains("tank 35 L  bags 65  vented 0")
}

// The keys in README.md that terminals send in more than one way, with the usual way first.
const spellings: List<List<Text>> = [
  ["\x7f", "\x08"],          // Backspace
  ["\r", "\r\n", "\x1bOM"],  // Enter
  ["\x1b[A", "\x1bOA"],      // Up
  ["\x1b[B", "\x1bOB"],      // Down
  ["\x1b[C", "\x1bOC"],      // Right
  ["\x1b[D", "\x1bOD"],      // Left
]

test "a key does the same thing however the terminal sends it" {
  key = spellings[each(0..spellings.size)]
  before = each("w{down}", "w{down}{down}\r65", "6.5", "65\r-", "?")
  for other in key[1..] {
    expect (other, screen_after(before + other)) == (other, screen_after(before + key[0]))
  }
}

test "a decimal point isn't dropped, and the turn waits until it's taken off" {
  var game = Game.new_at(0)
  (next, field) = each(("", "▸ +6.5"), ("\r", "▸ +6.5"), (" ", "▸+6.5"))
  refused = game.press("6.5{next}")
  expect refused.contains("A  30 kg   10 m   2    0 L {field}")
    and refused.contains("Turn 1, par 2")
  expect refused.contains("Bag A takes one whole number of litres.")
  expect game.press(backspace.repeat(2 + next.count(" ")) + "\r")
    .contains("tank 94 L  bags 6  vented 0")
}

test "no other slip is turned into an order either" {
  keys = each("6,5", "6/2", "6½", "6+5", "6*5", "6O", "−5", pasted("6.5"))
  screen = screen_after("{keys}\r")
  expect screen.contains("Turn 1, par 2") and screen.contains("one whole number of litres")
}

test "a sign with no litres holds up the turn, and the order can then be finished" {
  var game = Game.new_at(0)
  refused = game.press("65\r{each("-", "+")}{each(" \r", "\r")}")
  expect refused.contains("A  30 kg    5 m  1½   65 L") and not refused.contains("SPILLS")
  expect refused.contains("Bag A has a sign but no litres.")
  expect game.press("-15\r").contains("★★★  All the gold")
}

test "a fifth digit doesn't leave an order for the first four" {
  var game = Game.new_at(5)
  screen = game.press("12345\r\r\r")
  expect screen.contains("tank 1260 L") and screen.contains("No tank holds that much.")
  expect screen.contains("▸+12345")
}

test "a mistyped order is shown whole if its row has room, or else by its end" {
  (keys, field) = each(("32 1/2", "▸+32 1/2"), ("60 + 5", "▸+60 + 5"), ("12345678", "▸…345678"))
  expect gauges_on(screen_after(keys))[1] == "A 30 kg 10 m 2 0 L {field}"
}

test "a zero-width space is refused, and shown by a mark that Backspace takes off" {
  var game = Game.new_at(0)
  refused = game.press("{pasted("65\u{200b}")}\r")
  expect refused.contains("Turn 1, par 2") and refused.contains("▸ +65□")
  expect game.press("{backspace}\r").contains("A  30 kg    5 m")
}

// Pastes this character between two digits, and returns the field that's then drawn.
fn Game.field_with(edit self, key: Char) -> Text {
  row = @press(pasted("6{key}5")).lines()[2]
  _ = @press(backspace.repeat(3))
  (row.cut_text("▸").1 else "").trim()
}

// The ranges are Unicode's own, and both ends of each are tried.
test "every kind of character that can't be seen by itself is shown by a mark" {
  kind = each("C", "Z", "Mn", "Me", "White_Space", "Default_Ignorable_Code_Point")
  var game = Game.new_at(0)
  for code in unicode.property_ranges(kind) else panic("{kind} isn't a property") {
    key = Char.of(u32(code)) else continue
    if key != ' ' { expect (code, game.field_with(key)) == (code, "+6□5") }
  }
}

test "so is a symbol or a letter that's drawn as a blank, and any other is shown as itself" {
  var game = Game.new_at(0)
  for key in "\u{2800}\u{3164}\u{1160}\u{11a8}\u{fffc}\u{13441}\u{13442}\u{1d159}".chars {
    expect (Int(key), game.field_with(key)) == (Int(key), "+6□5")
  }

  for key in " .xé½−五🙂".chars { expect game.field_with(key) == "+6{key}5" }
}

test "wide characters don't push a mark off the row" {
  count = each(0..8)
  expect screen_after(pasted("65{"五".repeat(count)}\u{200b}")).lines()[2].ends_with("□")
}

test "a mistyped order holds up every bag and the slate, and is selected" {
  var game = Game.new_at(1)
  screen = game.press("s1.5\r45\r")
  expect screen.contains("0 L    +45") and screen.contains("0 L ▸ +1.5")
  expect screen.contains("Slate: Bag A takes one whole") and screen.contains("tank 200 L")
}

expect screen_after(pasted("65\n") + "\r") == screen_after("65\r")

expect screen_after(pasted("6\n\r\n5")).contains("▸+6□□□5")

test "an order with a space in the middle is refused, and takes no turn" {
  screen = screen_after(each("32 1/2", "60 + 5", "6 5") + "\r")
  expect screen.contains("Turn 1, par 2") and screen.contains("tank 100 L")
  expect screen.contains("Use Backspace to correct it.")
}

test "a space after the number, or beside its sign, waits for Enter and changes nothing" {
  var game = Game.new_at(0)
  expect game.press("65 ").contains("Turn 1, par 2")
  risen = game.press("\r")
  expect risen.contains("A  30 kg    5 m") and risen.contains("tank 35 L")
  landed = game.press(each("- 15", "15 -") + "\r")
  expect landed.contains("A lands gently, with 3 1/3 kg to spare.") and landed.contains("★★★")
}

test "Space doesn't take the turn after the last of several bags" {
  var game = Game.new_at(1)
  expect game.press("42\r123  ").contains("Turn 1, par 3")
  screen = game.press("\r")
  expect screen.contains("A  20 kg    5 m") and screen.contains("B  40 kg   15 m")
  expect screen.contains("tank 35 L")
}

test "a space stays on the screen, but never pushes the order off it" {
  expect screen_after("6 5").contains("▸ +6 5") and screen_after("65 ").contains("▸ +65")
  expect screen_after("65{" ".repeat(20)}").contains("▸+65")
}

test "a space at either end of a paste can split a number" {
  keys = each("6{pasted(" 5")}", "{pasted("6 ")}5", "{pasted("6 \n")}5", "6{pasted(" ")}5")
  expect screen_after(keys) == screen_after("6 5")
}

test "no key but Enter takes a turn, whether it's typed or pasted" {
  before = each("\r", "\r65", "{down}\r42\r123")
  for code in 0..128 {
    key = "{Char(u8(code))}"
    for keys in [key, with_alt(key), pasted(key)] {
      var game = Game.new()
      _ = game.press(before + keys)
      is_enter = keys == "\r" or (keys == "\n" and not before.ends_with("\r"))
      expect (keys, game.app.attempt.dive.log.size) == (keys, if is_enter { 1 } else { 0 })
    }
  }
}

test "the turn is what the keys spell, whichever of them are pasted" (seed: u64) {
  var rng = random.new(seed), game = Game.new_at(0), spelled = "", keys = ""
  for _ in 0..rng.below(4) {
    var piece = ""
    for _ in 0..=rng.below(3) { piece.add(["1", "2", " ", " ", "-", "+", "/"][rng.below(7)]) }
    spelled.add(piece)
    keys.add(if rng.below(2) == 0 { piece } else { pasted(piece) })
  }

  // The bag has 65 L to vent, and the tank has 35 L to add.
  _ = game.press("65\r{keys}\r")
  expected: List<Int> = if meaning(spelled) is some(order) and -65 <= order <= 35 {
    [65, order]
  } else {
    [65]
  }

  expect (keys, game.app.attempt.dive.log.map(moves => Int(moves[0].order))) == (keys, expected)
}

test "a screen of any size can be drawn" (columns: u8, rows: u8) {
  var game = Game.new((Int(columns), Int(rows)))
  _ = game.press("")
  for keys in ["\r65\r", "d", "s", "a", "y", "?", "q"] { _ = game.press(keys) }
}

test "every wreck can be cleared from the keyboard, for all the stars" {
  var game = Game.new()
  for wreck in wrecks.all {
    expect game.press("\r").contains(wreck.name)
    expect game.play(wreck.plan).contains("All the gold is aboard")
    _ = game.press("w")
  }

  expect game.press("").contains("24 of 24 stars")
}

test "a slow dive earns less, and a worse dive doesn't take a star away" {
  var game = Game.new_at(0)
  expect game.press("\r65\r-15\r").contains("★★☆  All the gold")
  expect game.press("r99\r").contains("Some of the gold is lost")
  expect game.press("w").contains("2 of 24 stars")
}

test "no keys or clicks upset the game" (choices: List<u8>) {
  var game = Game.new()
  _ = game.press("")
  for choice in choices.first_items(60) {
    events = game.session.active_events().filter(event => event is not :key(:char('q'), _))
    if choice < 128 {
      game.session.send_event(events[choice % events.size])
    } else {
      game.session.send_keys(["1", "5", "90", "-", " ", "\r", "\t", backspace, "y"][choice % 9])
    }

    expect game.press("").contains("quit") or game.is_asking()
  }
}

test "d writes a turn that's already in the log in decimals, and again in fractions" {
  var game = Game.new_at(0)
  before = game.press("65\r")
  expect has_line(before, "A +65 65 2 32 1/2 30 0 +2 1/2 10→5 m")
  expect has_line(game.press("d"), "A +65 65 2 32.5 30 0 +2.5 10→5 m")
  expect game.press("d") == before
}

test "decimals cost no star" {
  screen = screen_after("d61\r-13\r")
  expect has_line(screen, "A +61 61 2 30.5 30 0 +0.5 10→5 m")
  expect has_line(screen, "A -13 48 1.5 32 30 0 +2 lands")
  expect screen.contains("★★★  All the gold")
}

test "the slate and a spill are in decimals too" {
  var game = Game.new_at(0)
  expect has_line(game.press("59sd"), "A +59 59 2 29.5 30 0 -0.5 rests")
  spilled = game.press("{backspace}{backspace}85\r")
  expect has_line(spilled, "A +85 85 2 42.5 30 0 +12.5 SPILLS")
  expect spilled.contains("A bolts: 12.5 kg to spare is over 10.")
}

test "so is a tug" {
  var game = Game.new_at(3)
  screen = game.press("d101\r210\r")
  expect has_line(screen, "A +101 101 2.5 40.4 20 -15.2 +5.2 15→10 m")
  expect has_line(screen, "B +210 210 3 70 80 +15.2 +5.2 20→15 m")
  expect has_line(screen, "A tugs B: (20.4 - (-10)) ÷ 2 = 15.2 kg")
}

test "d works at the answer, which stays open, and the choice goes back to the dive" {
  var game = Game.new()
  _ = game.press("{to_row(:shallows)}9\rayd")
  expect game.is_at_answer()
  rows = game.read_answer().filter(row => row.starts_with("A ")).map(row => row.words().list())
  expect rows[0][4] == "68.5" and rows[0][7] == "+0.5" and rows[1][3] == "1.5"
  _ = game.press(escape)
  expect single_spaced(game.press("137\r")).contains("A +137 137 2 68.5 ")
}

test "decimals last through a restart and to another wreck, but not to a new game" {
  screen = screen_after("drw{down}\r41\r123\r")
  expect single_spaced(screen).contains("A +41 41 2 20.5 20 ")
  expect single_spaced(screen).contains("B +123 123 3 41 40 ")
  expect single_spaced(screen_after("w{down}\r41\r123\r")).contains("A +41 41 2 20 1/2 20 ")
}

test "d isn't typed into an order, and only means no at a question" {
  var game = Game.new_at(0)
  expect game.press("6d5").contains("▸  +65")
  before = game.press("\r")
  expect game.press("rd") == before and not game.is_asking()
  expect before.contains("Turn 2, par 2") and before.contains("32.5")
}

test "a pasted d, or a capital one, goes into the order and switches nothing" {
  screen = screen_after("65\r{each(pasted("d"), Text("D"))}\r")
  expect screen.contains("Turn 2, par 2") and screen.contains("Bag A takes one whole number")
  expect screen.contains("32 1/2")
}

test "d works once a dive is won or lost, and leaves a third of a kilogram exact" {
  expect has_line(screen_after("61\r-13\rd"), "A +61 61 2 30.5 30 0 +0.5 10→5 m")
  expect screen_after("85\rd").contains("A bolts: 12.5 kg to spare is over 10.")
  landed = screen_after("65\r-15\rd")
  expect has_line(landed, "A -15 50 1.5 33 1/3 30 0 +3 1/3 lands")
  expect has_line(landed, "A lands gently, with 3 1/3 kg to spare.")
}

test "d switches nothing on the list or the rules page, and is typed into a ground's number" {
  var game = Game.new()
  before = game.press(each("", "\r65\rw", "\r65\r?", "\r65\ray?"))
  app = copy game.app
  expect game.press("d") == before and game.app == app

  var typing = Game.new()
  expect row_of(typing.press("{to_row(:deeps)}4d"), :deeps).starts_with("Deeps 4d ")
  expect typing.app.notation is :fractions
}

test "the hints say what d would switch to" {
  (keys, others) = each(("", "s slate  a answer  r restart  w wrecks"), ("ay", "escape back"))
  expect screen_after(keys).lines()[23] == "{others}  d decimals  ? rules  q quit"
  expect screen_after("{keys}d").lines()[23] == "{others}  d fractions  ? rules  q quit"
}

test "d leaves the picture, the bags' rows, the tip and a refusal as they are" {
  var game = Game.new_at(0)
  before = game.press("65\r500\r").lines()
  after = game.press("d").lines()
  changed = List.filled_by(23, at => at).filter(at => before[at] != after[at])
  expect changed.map(at => single_spaced(after[at])) == ["A +65 65 2 32.5 30 0 +2.5 10→5 m"]
}

test "d doesn't scroll the log or the answer" {
  var game = Game.new()
  before = game.press(each("\r59{"\r".repeat(20)}{page_up}", "{to_row(:tows)}2\ray{down}{down}"))
  after = game.press("d")
  expect after.contains(".5") and after.contains("┃")
  for at, line in before.lines() {
    if line.starts_with("Turn") { expect after.lines()[at] == line }
  }

  expect game.press("d") == before
}

test "a game with d pressed here and there is the same game" (seed: u64) {
  wreck = each(0..wrecks.all.size)
  var rng = random.new(seed), plain = Game.new_at(wreck), switched = Game.new_at(wreck)
  var keys = List<Text>()
  for orders in wrecks.all[wreck].plan {
    for order in orders { keys.extend(["{order}", "\r"]) }
  }

  for _ in 0..rng.below(3) {
    keys.insert(rng.below(keys.size), ["s", "\t", "x", "9999", "ry"][rng.below(5)])
  }

  var presses = 0
  for key in keys {
    count = rng.below(3)
    presses += count
    _ = plain.press(key)
    _ = switched.press(key + "d".repeat(count))
    expect switched.app.attempt == plain.app.attempt and switched.app.stars == plain.app.stars
    expect (switched.app.notation is :decimals) == (presses % 2 == 1)
  }

  expect switched.press("d".repeat(presses % 2)) == plain.press("")
}

test "The Rowing Boat can be cleared on the keypad, or with just its minus" {
  screen = screen_after(each(on_keypad("65\r-15\r"), "65\r{on_keypad("-")}15\r"))
  expect orders_in(screen.lines()[13..].map(line => Text(line))) == ["+65", "-15"]
  expect screen.contains("A lands gently, with 3 1/3 kg to spare.")
  expect screen.contains("★★★  All the gold")
}

test "a slip on the keypad is refused" {
  keys = each("6.5", "60+5")
  screen = screen_after(on_keypad("{keys}\r"))
  expect screen.contains("+{keys}") and screen.contains("one whole number of litres")
  expect screen.contains("Turn 1, par 2") and screen.contains("tank 100 L")
}

test "the keypad types a wreck's number, and means no at a question" {
  var game = Game.new()
  expect game.press(to_row(:shallows) + on_keypad("42\r")).starts_with("Shallows 42 ")
  expect game.press("6r").contains("Restart this dive?")
  expect game.press(on_keypad("5")).contains("▸   +6") and not game.is_asking()
}

// Each screen, and each question over it.
const places: List<Text> = [
  "",
  "{to_row(:shallows)}4",
  "\r",
  "{down}\r4\t",
  "\r65\rs",
  "\r65\r-15\r",
  "\r6?",
  "\r6ay",
  "\r6r",
  "\r6a",
  "\r6?q",
  "\r6ayq",
  "\r65\r-15\rq",
  "\r6w{to_row(:shallows)}\r",
]

const keypad_keys = "0123456789+-.,*/=\r"

test "every keypad key does what its main key does, on every screen" {
  before = places[each(0..places.size)]
  for key in keypad_keys.chars {
    var main = Game.new(), keypad = Game.new()
    expect (key, keypad.press(before + on_keypad("{key}"))) == (key, main.press("{before}{key}"))
    expect keypad.app == main.app
  }
}

test "a game is the same whichever of its keys are typed on the keypad" (seed: u64) {
  var rng = random.new(seed), main = Game.new(), mixed = Game.new()
  before = places[rng.below(places.size)]
  expect mixed.press(before) == main.press(before)

  others: List<Text> = ["\r", "\r", backspace, backspace, down, "r", "w", "s", "a", "y", "?"]
  for _ in 0..8 {
    var keys = "", sent = ""
    for _ in 0..rng.below(4) {
      key = "{keypad_keys.char_list()[rng.below(keypad_keys.size)]}"
      keys.add(key)
      sent.add(if rng.below(3) == 0 { key } else { on_keypad(key) })
    }

    other = others[rng.below(others.size)]
    expect mixed.press(sent + other) == main.press(keys + other) and mixed.app == main.app
  }
}
