import ./helpers { meaning }

// In `keys`, a < is Backspace.
fn typed(keys: Str) -> Entry {
  var entry = Entry {}
  for key in keys.bytes {
    match key {
      '0'..='9' => entry.type_digit(key - '0')
      '+' => entry.type_sign(:plus)
      '-' => entry.type_sign(:minus)
      ' ' => entry.type_space()
      '<' => entry.backspace()
      else => entry.type_stray("{Char(key)}")
    }
  }

  entry
}

test "the order is the number that's shown" (order: Order) {
  entry = typed("{order}")
  expect entry.order() == order and entry.text().to_int() == order
}

test "a fifth digit spoils the order, until it's taken off" {
  expect typed("12345").order() is none and typed("12345").has_too_many_digits()
  expect typed("12345<").order() == 1234
}

test "Backspace takes off the digits, and then the minus" {
  var entry = typed(each("-45", "45-"))
  for expected in ["-4", "-", "", ""] {
    entry.backspace()
    expect entry.text() == expected
  }

  expect entry.order() == 0
}

test "a fraction or a sum is shown as it was typed, and isn't an order" {
  keys = each("+6.5", "-6,5", ".5", "-1/2", "+60+5", "+70-5", "+6x5", "+6 5", "+32 1/2", "+60  + 5")
  expect typed(keys).text() == keys
  expect typed(keys).order() is none and not typed(keys).has_too_many_digits()
}

expect typed("6.5<<").order() == 6 and typed("70-5<<").order() == 70

test "Backspace takes off one space at a time, and those left at the end don't matter" {
  expect typed("6 5<").order() == 6 and typed("6 5<<5").order() == 65
  expect typed("6  <5").order() is none and typed("6  <<5").order() == 65
  expect typed("- <15").order() == -15 and typed("60 + 5<<<<").order() == 60
}

// Every way to press up to five of these keys.
fn sequences(keys: [Str]) -> List<Text> {
  var all: List<Text> = [""]
  for _ in 0..5 {
    all = [Text()] + all.flat_map(start => keys.map(key => "{start}{key}"))
  }

  all
}

test "any five keys give the order that they spell, or none" {
  for keys in sequences(["0", "1", "9", "+", "-", ".", " "]) {
    expect (keys, typed(keys).order().map(order => Int(order))) == (keys, meaning(keys))
  }
}

test "however it's corrected, an order is what the screen shows" {
  for keys in sequences(["0", "9", "+", "-", ".", " ", "<"]) {
    entry = typed(keys)
    order = entry.order() else continue
    shown = entry.text()
    expect (keys, if shown.is_empty() { 0 } else { shown.to_int() }) == (keys, order)
  }
}

test "a field is never blank once something has been typed in it" {
  for keys in sequences(["0", "9", "+", "-", "."]) {
    expect (keys, typed(keys).text().is_empty()) == (keys, keys.is_empty())
  }
}
