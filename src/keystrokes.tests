// What a terminal sends for each key that the tests press. Enter is "\r", and Tab is "\t".
import ./grounds { Ground }

pub const up = "\x1b[A"
pub const down = "\x1b[B"
pub const right = "\x1b[C"
pub const left = "\x1b[D"
pub const home = "\x1b[H"
pub const end = "\x1b[F"
pub const page_up = "\x1b[5~"
pub const page_down = "\x1b[6~"
pub const shift_tab = "\x1b[Z"
pub const backspace = "\x7f"
pub const delete = "\x1b[3~"
pub const escape = "\x1b"
pub const f1 = "\x1bOP"
pub const ctrl_c = "\x03"
pub const ctrl_h = "\x08"
pub const ctrl_z = "\x1a"

pub fn with_alt(key: Str) -> Text { "\x1b{key}" }

pub fn pasted(text: Str) -> Text { "\x1b[200~{text}\x1b[201~" }

// The mouse is in column 8, and the top row is 1.
pub fn click(row: Int) -> Text { "\x1b[<0;8;{row}M\x1b[<0;8;{row}m" }
pub fn wheel_up(row: Int) -> Text { "\x1b[<64;8;{row}M" }
pub fn wheel_down(row: Int) -> Text { "\x1b[<65;8;{row}M" }

// The keys that go from the top of the list to a ground's row.
pub fn to_row(ground: Ground) -> Text { down.repeat(8 + Int(ground)) }

// Every ASCII key by itself, with Alt and pasted, some other keys, and an empty paste.
pub fn all_keys() -> List<Text> {
  var keys: List<Text> = [up, down, shift_tab, page_up, page_down, delete, f1, "é", pasted("")]
  for code in 0..128 {
    key = "{Char(u8(code))}"
    keys.extend([key, pasted(key)])
    if key != escape { keys.push(with_alt(key)) }  // Two escapes are two keys.
  }

  keys
}

// The keys as a keypad in application mode sends them.
pub fn on_keypad(keys: Str) -> Text {
  codes = Map.of_pairs([
    ('0', 'p'),
    ('1', 'q'),
    ('2', 'r'),
    ('3', 's'),
    ('4', 't'),
    ('5', 'u'),
    ('6', 'v'),
    ('7', 'w'),
    ('8', 'x'),
    ('9', 'y'),
    ('+', 'k'),
    ('-', 'm'),
    ('.', 'n'),
    (',', 'l'),
    ('*', 'j'),
    ('/', 'o'),
    ('=', 'X'),
    ('\r', 'M'),
  ])
  keys.char_list()
    .map(key => "\x1bO{codes.get(key) else panic("{key} isn't on the keypad")}")
    .join("")
}
