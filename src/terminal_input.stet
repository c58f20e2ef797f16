// Terminals send some keys in ways that the terminal library doesn't read as the game needs. This
// module turns them into the usual keys, so that no other has to know.
import screen_io { ScreenIo }
import extra/term_ui as ui
import extra/tui { Event }

// Offers `handler` each key and paste, before any widget. It returns true to take one. While a
// dialog is open, call this inside it.
pub fn on_key(handler: fn(Event) -> Bool) {
  ui.intercept_keys(event => match event {
    :key(:char('h'), :ctrl) => handler(:key(:backspace, :plain))
    :key(:char('j'), :ctrl) => true  // A line feed that Translator left is only an Enter's end.
    else => handler(event)
  })

  // A keypad in application mode sends Escape, O and a letter. The library knows only its Enter,
  // and keeps the rest from `ui.intercept_keys`.
  ui.on_event(event => {
    :unknown(['\x1b', 'O', letter]) = event else return false
    handler(:key(:char(keypad_character(letter) else return false), :plain))
  })
}

table keypad_character(letter: u8) -> Char? {
  'j'       => '*'
  'k'       => '+'
  'l'       => ','
  'm'       => '-'
  'n'       => '.'
  'o'       => '/'
  'p'..='y' => Char(letter - 'p' + '0')
  'X'       => '='
  else      => none
}

// A line feed counts as Enter, unless it comes straight after a carriage return. That's decided on
// the terminal's bytes, since a view doesn't see every click, and can't tell a carriage return from
// the keypad's Enter.
pub data Translator { follows_return: Bool = false }

// Turns each line feed that's an Enter into a carriage return. A paste treats the two alike.
pub fn Translator.translate(edit self, take bytes: List<u8>) -> List<u8> {
  for edit byte in bytes {
    is_enter = byte == '\n' and not @follows_return
    @follows_return = byte == '\r'
    if is_enter { byte = '\r' }
  }

  bytes
}

// The terminal is read by a task, which can only keep its state behind a shared port.
pub shared port Translation = Translator { translate }

// Passes each call on to the terminal, and translates what's read.
pub data TranslatedScreen {}

pub TranslatedScreen is ScreenIo {
  forward size, palette, is_full_screen, hold, release, draw, write, wait_for_resize, suspend

  fn read(self, max_bytes: Size) -> ScreenIo.read {
    match ScreenIo.read(max_bytes) {
      :bytes(bytes) => :bytes(Translation.translate(bytes))
      other => other
    }
  }
}
