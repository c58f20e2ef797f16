fn typing(keys: Str) -> Dial {
  var dial = Dial.new(:shallows)
  for key in keys.chars { dial.type_keys("{key}") }
  dial
}

test "a whole number from 1 to 999 is read, whatever spaces or zeros come with it" {
  (keys, number) = each(("", 1), (" ", 1), ("7", 7), ("999", 999), (" 41 ", 41), ("0007", 7))
  expect typing(keys).number() == number
}

test "what isn't a whole number from 1 to 999 stays as typed, and is refused with its reason" {
  (keys, reason) = each(
    ("0", "numbered 1 to 999"),
    ("1000", "numbered 1 to 999"),
    ("18446744073709551617", "numbered 1 to 999"),
    ("4.5", "isn't a whole number"),
    ("4 5", "isn't a whole number"),
    ("-5", "isn't a whole number"),
    ("+5", "isn't a whole number"),
    ("1_0", "isn't a whole number"),
    ("５", "isn't a whole number"),
  )
  var dial = typing(keys)
  expect dial.number() is none and dial.choice is none and dial.refusal() is none
  dial.step(each(-1, 1))
  expect dial.text() == keys and dial.refusal() is some(text) and text.contains(reason)
}

fn good_number(shown: Str) -> Int? {
  if shown.to_int() is some(number) and 1 <= number <= 999 { number } else { none }
}

type Key = zero | four | nine | point | backspace | left | right | leave
type Keys = List<Key> where it.size <= 20

test "a dial agrees with a plain model, and has the wreck whose number it shows" (keys: Keys) {
  var dial = Dial.new(:deeps), shown = "1", before_typing = 1, is_typing = false
  for key in keys {
    good = good_number(shown)
    match key {
      :zero | :four | :nine | :point => {
        typed = ["0", "4", "9", "."][Int(key)]
        dial.type_keys(typed)
        (shown, is_typing) = (if is_typing { shown + typed } else { Text(typed) }, true)
      }
      :backspace => {
        dial.backspace()
        _ = shown.pop()
        is_typing = true
      }
      :left | :right => {
        offset = if key is :left { -1 } else { 1 }
        dial.step(offset)
        if good is some(number) {
          before_typing = (number + offset).clamp(1, 999)
          (shown, is_typing) = ("{before_typing}", false)
        }
      }
      :leave => {
        dial.settle()
        before_typing = good else before_typing
        (shown, is_typing) = ("{before_typing}", false)
      }
    }

    expect dial.text() == shown
    expect dial.choice
      == good_number(shown).map(number => Choice { number, wreck: grounds.wreck(:deeps, number) })
  }
}
