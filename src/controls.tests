// How keys become orders and turns.
import random
import ./game { Game, screen_after }
import ./helpers { meaning }
import ./keystrokes { backspace, down, left, pasted, right, shift_tab, up, with_alt }

test "each key that chooses a bag goes its own way" {
  (back, on) = (each(up, left, shift_tab), each(down, right, "\t", "\r"))
  var game = Game.new_at(2)
  _ = game.press("1{on}2{back}{back}3\r")
  expect game.app.attempt.dive.loads.map(load => load.air) == [1, 2, 3]
}

test "a plus takes back a minus, and a key with Alt isn't part of an order" {
  expect screen_after("-65+\r") == screen_after("65\r")
  expect screen_after("6{with_alt("5")}") == screen_after("6")
}

test "a decimal point isn't dropped, and the turn waits until it's taken off" {
  var game = Game.new_at(0)
  (next, field) = each(("", "▸ +6.5"), ("\r", "▸ +6.5"), (" ", "▸+6.5"))
  refused = game.press("6.5{next}")
  expect refused.contains("A  30 kg   10 m   2    0 L {field}")
    and refused.contains("Turn 1, par 2")
  expect refused.contains("Bag A takes one whole number of litres.")
  expect game.press(backspace.repeat(2 + next.count(" ")) + "\r")
    .contains("tank 94 L  bags 6  vented 0")
}

test "a comma, a fraction, a sum, a letter or a pasted point is never turned into an order" {
  keys = each("6,5", "6/2", "6½", "6+5", "6*5", "6O", "−5", pasted("6.5"))
  screen = screen_after("{keys}\r")
  expect screen.contains("Turn 1, par 2") and screen.contains("one whole number of litres")
}

test "a sign with no litres holds up the turn, and the order can then be finished" {
  var game = Game.new_at(0)
  refused = game.press("65\r{each("-", "+")}{each(" \r", "\r")}")
  expect refused.contains("A  30 kg    5 m  1½   65 L") and not refused.contains("SPILLS")
  expect refused.contains("Bag A has a sign but no litres.")
  expect game.press("-15\r").contains("★★★  All the gold")
}

test "a fifth digit doesn't leave an order for the first four" {
  var game = Game.new_at(5)
  screen = game.press("12345\r\r\r")
  expect screen.contains("tank 1260 L") and screen.contains("No tank holds that much.")
  expect screen.contains("▸+12345")
}

test "a mistyped order holds up every bag and the slate, and is selected" {
  var game = Game.new_at(1)
  screen = game.press("s1.5\r45\r")
  expect screen.contains("0 L    +45") and screen.contains("0 L ▸ +1.5")
  expect screen.contains("Slate: Bag A takes one whole") and screen.contains("tank 200 L")
}

test "an order with a space in the middle is refused, and takes no turn" {
  screen = screen_after(each("32 1/2", "60 + 5", "6 5") + "\r")
  expect screen.contains("Turn 1, par 2") and screen.contains("tank 100 L")
  expect screen.contains("Use Backspace to correct it.")
}

test "a space after the number, or beside its sign, waits for Enter and changes nothing" {
  var game = Game.new_at(0)
  expect game.press("65 ").contains("Turn 1, par 2")
  risen = game.press("\r")
  expect risen.contains("A  30 kg    5 m") and risen.contains("tank 35 L")
  landed = game.press(each("- 15", "15 -") + "\r")
  expect landed.contains("A lands gently, with 3 1/3 kg to spare.") and landed.contains("★★★")
}

test "Space doesn't take the turn after the last of several bags" {
  var game = Game.new_at(1)
  expect game.press("42\r123  ").contains("Turn 1, par 3")
  screen = game.press("\r")
  expect screen.contains("A  20 kg    5 m") and screen.contains("B  40 kg   15 m")
  expect screen.contains("tank 35 L")
}

test "a space at either end of a paste can split a number" {
  keys = each("6{pasted(" 5")}", "{pasted("6 ")}5", "{pasted("6 \n")}5", "6{pasted(" ")}5")
  expect screen_after(keys) == screen_after("6 5")
}

expect screen_after(pasted("65\n") + "\r") == screen_after("65\r")

test "no key but Enter takes a turn, whether it's typed or pasted" {
  before = each("\r", "\r65", "{down}\r42\r123")
  for code in 0..128 {
    key = "{Char(u8(code))}"
    for keys in [key, with_alt(key), pasted(key)] {
      var game = Game.new()
      _ = game.press(before + keys)
      is_enter = keys == "\r" or (keys == "\n" and not before.ends_with("\r"))
      expect (keys, game.app.attempt.dive.log.size) == (keys, if is_enter { 1 } else { 0 })
    }
  }
}

test "the turn is what the keys spell, whichever of them are pasted" (seed: u64) {
  var rng = random.new(seed), game = Game.new_at(0), spelled = "", keys = ""
  for _ in 0..rng.below(4) {
    var piece = ""
    for _ in 0..=rng.below(3) { piece.add(["1", "2", " ", " ", "-", "+", "/"][rng.below(7)]) }
    spelled.add(piece)
    keys.add(if rng.below(2) == 0 { piece } else { pasted(piece) })
  }

  // The bag has 65 L to vent, and the tank has 35 L to add.
  _ = game.press("65\r{keys}\r")
  expected: List<Int> = if meaning(spelled) is some(order) and -65 <= order <= 35 {
    [65, order]
  } else {
    [65]
  }

  expect (keys, game.app.attempt.dive.log.map(moves => Int(moves[0].order))) == (keys, expected)
}
