test "the order is the number that's shown" (order: Order) {
  var entry = Entry { is_vent: order < 0 }
  for digit in "{order.abs()}".bytes { expect entry.type_digit(digit - '0') }
  expect entry.order() == order and entry.text().to_int() == order
}

test "a fifth digit is refused, and leaves the number as it was" {
  var entry = Entry { litres: 1234 }
  expect not entry.type_digit(5) and entry.order() == 1234
}

test "Backspace takes off the digits, and then the minus" {
  var entry = Entry { is_vent: true, litres: 45 }
  for expected in ["-4", "-", "", ""] {
    entry.backspace()
    expect entry.text() == expected
  }

  expect entry.order() == 0
}
