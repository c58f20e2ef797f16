// A line feed counts as Enter, unless it comes straight after a carriage return. That's decided on
// the terminal's bytes, since a view doesn't see every click, and can't tell a carriage return from
// the keypad's Enter.
import screen_io { ScreenIo }
import extra/term_ui as ui

pub data Translator { follows_return: Bool = false }

// Turns each line feed that's an Enter into a carriage return. A paste treats the two alike.
pub fn Translator.translate(edit self, take bytes: List<u8>) -> List<u8> {
  for edit byte in bytes {
    is_enter = byte == '\n' and not @follows_return
    @follows_return = byte == '\r'
    if is_enter { byte = '\r' }
  }

  bytes
}

// The terminal is read by a task, which can only keep its state behind a shared port.
pub shared port Translation = Translator { translate }

// Passes each call on to the terminal, and translates what's read.
pub data TranslatedScreen {}

pub TranslatedScreen is ScreenIo {
  forward size, palette, is_full_screen, hold, release, draw, write, wait_for_resize, suspend

  fn read(self, max_bytes: Size) -> ScreenIo.read {
    match ScreenIo.read(max_bytes) {
      :bytes(bytes) => :bytes(Translation.translate(bytes))
      other => other
    }
  }
}

// A line feed that reaches a view, as Ctrl-J, is only the end of an Enter. Call this before
// anything else that takes keys.
pub fn ignore_the_rest() { ui.intercept_keys(event => event is :key(:char('j'), :ctrl)) }
