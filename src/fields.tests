import ./game { Game, gauges_on, screen_after }
import ./keystrokes { backspace, pasted }

// Pastes this character between two digits, and returns the field that's then drawn.
fn Game.field_with(edit self, key: Char) -> Text {
  row = @press(pasted("6{key}5")).lines()[2]
  _ = @press(backspace.repeat(3))
  (row.cut_text("▸").1 else "").trim()
}

test "a mistyped order is shown whole if its row has room, or else by its end" {
  (keys, field) = each(("32 1/2", "▸+32 1/2"), ("60 + 5", "▸+60 + 5"), ("12345678", "▸…345678"))
  expect gauges_on(screen_after(keys))[1] == "A 30 kg 10 m 2 0 L {field}"
}

test "a space stays on the screen, but never pushes the order off it" {
  expect screen_after("6 5").contains("▸ +6 5") and screen_after("65 ").contains("▸ +65")
  expect screen_after("65{" ".repeat(20)}").contains("▸+65")
}

test "a zero-width space is refused, and shown by a mark that Backspace takes off" {
  var game = Game.new_at(0)
  refused = game.press("{pasted("65\u{200b}")}\r")
  expect refused.contains("Turn 1, par 2") and refused.contains("▸ +65□")
  expect game.press("{backspace}\r").contains("A  30 kg    5 m")
}

// The ranges are Unicode's own, and both ends of each are tried.
test "every kind of character that can't be seen by itself is shown by a mark" {
  kind = each("C", "Z", "Mn", "Me", "White_Space", "Default_Ignorable_Code_Point")
  var game = Game.new_at(0)
  for code in unicode.property_ranges(kind) else panic("{kind} isn't a property") {
    key = Char.of(u32(code)) else continue
    if key != ' ' { expect (code, game.field_with(key)) == (code, "+6□5") }
  }
}

test "a symbol or a letter that's drawn as a blank is shown by a mark, and any other as itself" {
  var game = Game.new_at(0)
  for key in "\u{2800}\u{3164}\u{1160}\u{11a8}\u{fffc}\u{13441}\u{13442}\u{1d159}".chars {
    expect (Int(key), game.field_with(key)) == (Int(key), "+6□5")
  }

  for key in " .xé½−五🙂".chars { expect game.field_with(key) == "+6{key}5" }
}

test "wide characters don't push a mark off the row" {
  count = each(0..8)
  expect screen_after(pasted("65{"五".repeat(count)}\u{200b}")).lines()[2].ends_with("□")
}

expect screen_after(pasted("6\n\r\n5")).contains("▸+6□□□5")
