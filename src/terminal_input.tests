// The keys that terminals send in more than one way. Line feeds are tested in main.tests.
import random
import ./game { Game, screen_after }
import ./helpers { orders_in }
import ./keystrokes { backspace, ctrl_h, down, on_keypad, to_row }

// The keys in README.md that terminals send in more than one way, with the usual way first.
const spellings: List<List<Text>> = [
  ["\x7f", "\x08"],          // Backspace
  ["\r", "\r\n", "\x1bOM"],  // Enter
  ["\x1b[A", "\x1bOA"],      // Up
  ["\x1b[B", "\x1bOB"],      // Down
  ["\x1b[C", "\x1bOC"],      // Right
  ["\x1b[D", "\x1bOD"],      // Left
]

// Each screen, and each question over it.
const places: List<Text> = [
  "",
  "{to_row(:shallows)}4",
  "\r",
  "{down}\r4\t",
  "\r65\rs",
  "\r65\r-15\r",
  "\r6?",
  "\r6ay",
  "\r6r",
  "\r6a",
  "\r6?q",
  "\r6ayq",
  "\r65\r-15\rq",
  "\r6w{to_row(:shallows)}\r",
]

const keypad_keys = "0123456789+-.,*/=\r"

test "Backspace corrects an order on a terminal that sends it as Ctrl-H" {
  expect screen_after("7{ctrl_h}65\r").contains("tank 35 L  bags 65  vented 0")
}

test "a key does the same thing however the terminal sends it" {
  key = spellings[each(0..spellings.size)]
  before = each("w{down}", "w{down}{down}\r65", "6.5", "65\r-", "?")
  for other in key[1..] {
    expect (other, screen_after(before + other)) == (other, screen_after(before + key[0]))
  }
}

test "The Rowing Boat can be cleared on the keypad, or with just its minus" {
  screen = screen_after(each(on_keypad("65\r-15\r"), "65\r{on_keypad("-")}15\r"))
  expect orders_in(screen.lines()[13..].map(line => Text(line))) == ["+65", "-15"]
  expect screen.contains("A lands gently, with 3 1/3 kg to spare.")
  expect screen.contains("★★★  All the gold")
}

test "a slip on the keypad is refused" {
  keys = each("6.5", "60+5")
  screen = screen_after(on_keypad("{keys}\r"))
  expect screen.contains("+{keys}") and screen.contains("one whole number of litres")
  expect screen.contains("Turn 1, par 2") and screen.contains("tank 100 L")
}

test "the keypad types a wreck's number, and means no at a question" {
  var game = Game.new()
  expect game.press(to_row(:shallows) + on_keypad("42\r")).starts_with("Shallows 42 ")
  expect game.press("6r").contains("Restart this dive?")
  expect game.press(on_keypad("5")).contains("▸   +6") and not game.is_asking()
}

test "every keypad key does what its main key does, on every screen" {
  before = places[each(0..places.size)]
  for key in keypad_keys.chars {
    var main = Game.new(), keypad = Game.new()
    expect (key, keypad.press(before + on_keypad("{key}"))) == (key, main.press("{before}{key}"))
    expect keypad.app == main.app
  }
}

test "a game is the same whichever of its keys are typed on the keypad" (seed: u64) {
  var rng = random.new(seed), main = Game.new(), mixed = Game.new()
  before = places[rng.below(places.size)]
  expect mixed.press(before) == main.press(before)

  others: List<Text> = ["\r", "\r", backspace, backspace, down, "r", "w", "s", "a", "y", "?"]
  for _ in 0..8 {
    var keys = "", sent = ""
    for _ in 0..rng.below(4) {
      key = "{keypad_keys.char_list()[rng.below(keypad_keys.size)]}"
      keys.add(key)
      sent.add(if rng.below(3) == 0 { key } else { on_keypad(key) })
    }

    other = others[rng.below(others.size)]
    expect mixed.press(sent + other) == main.press(keys + other) and mixed.app == main.app
  }
}
