// How typed text is shown, in an order's field or as a ground's number.
import unicode

const unseen_mark: Char = '□'

// Unicode has no property for these, which are printable but drawn as nothing: the blank Braille
// pattern, the stand-in for an embedded object, two blank hieroglyphs and the null notehead.
const blank_symbols = "\u{2800}\u{fffc}\u{13441}\u{13442}\u{1d159}"

// If the text is too long, its end is shown, since that's what Backspace takes off.
pub fn visible_end(typed: Str, width: Size) -> Text {
  var end = ""
  for key in typed.char_list().last_items(width + 1) {
    end.push_char(if can_be_seen(key) { key } else { unseen_mark })
  }

  unicode.truncate_start(end, width)
}

// A plain space counts, since it's seen as the gap before the next key.
fn can_be_seen(key: Char) -> Bool {
  unicode.is_printable(key)
    and unicode.char_width(key) > 0
    and not unicode.is_default_ignorable(key)
    and not blank_symbols.chars.has(key)
}
