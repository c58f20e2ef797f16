// The numeric keypad in application mode, where a key is sent as Escape, O and a letter. The
// terminal library knows only its Enter, and keeps the rest from `ui.intercept_keys`.
import extra/term_ui as ui
import extra/tui { Event }

table character(letter: u8) -> Char? {
  'j'       => '*'
  'k'       => '+'
  'l'       => ','
  'm'       => '-'
  'n'       => '.'
  'o'       => '/'
  'p'..='y' => Char(letter - 'p' + '0')
  'X'       => '='
  else      => none
}

// Calls `handler` with each keypad key, as the main key that has the same character. While a dialog
// is open, this only works inside it.
pub fn on_key(handler: fn(Event) -> Bool) {
  ui.on_event(event => {
    :unknown(['\x1b', 'O', letter]) = event else return false
    handler(:key(:char(character(letter) else return false), :plain))
  })
}
