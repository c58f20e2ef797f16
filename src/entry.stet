// An order as it's being typed for one bag. No key is dropped, since what's left of "6.5" or "60+5"
// would be another order.
import ./load { Order }
import ./physics { Litres }

pub type Digit = Int where 0 <= it <= 9

pub table Sign | text: Str {
  plus         | "+"
  minus        | "-"
}

// A sign that came after the digits and `gap` spaces. It counts if only spaces follow it.
pub data LateSign { gap: Size, sign: Sign }

pub data Entry {
  sign: Sign? = none,      // none until one has been typed
  litres: Litres? = none,  // none until a digit has been typed
  late_sign: LateSign? = none,
  stray: Text = "",  // all from the first key that can't be part of a whole number of litres
  spaces: Size = 0,  // those at the end, which don't matter unless more keys follow
}

pub fn Entry.type_digit(edit self, digit: Digit) {
  if not @has_stray_keys()
      and @late_sign is none
      and (@litres is none or @spaces == 0)
      and Litres.of((@litres else 0) * 10 + digit) is some(litres) {
    (@litres, @spaces) = (litres, 0)
  } else {
    @type_stray("{digit}")
  }
}

pub fn Entry.type_sign(edit self, sign: Sign) {
  if @has_stray_keys() {
    @type_stray(sign.text)
  } else if @litres is none {
    (@sign, @spaces) = (sign, 0)
  } else {
    (@late_sign, @spaces) = (LateSign { gap: @spaces, sign }, 0)
  }
}

pub fn Entry.type_space(edit self) {
  if not @is_blank() { @spaces += 1 }
}

pub fn Entry.type_stray(edit self, keys: Str) {
  if @late_sign.take() is some(late) { @stray.add(" ".repeat(late.gap) + late.sign.text) }
  @stray.add(" ".repeat(replace(edit @spaces, 0)) + keys)
}

// Takes off a space at the end, or else the last character that's shown.
pub fn Entry.backspace(edit self) {
  if @spaces > 0 {
    @spaces -= 1
    return
  }

  if @stray.pop() is not none {
    // Spaces that are now at the end are no longer a mistake.
    while @stray.ends_with(" ") {
      _ = @stray.pop()
      @spaces += 1
    }

    return
  }

  @sign = @late_sign.take()?.sign else @sign
  match @litres {
    none => @sign = none
    some(litres) => @litres = if litres < 10 { none } else { litres / 10 }
  }
}

// Returns none if the entry is mistyped or unfinished. A bag that has nothing typed for it is left
// alone.
pub fn Entry.order(self) -> Order? {
  if @has_stray_keys() or @is_only_a_sign() { return none }

  litres = @litres else 0
  if @shown_sign() is :minus { -litres } else { litres }
}

pub fn Entry.is_blank(self) -> Bool { @sign is none and @litres is none and not @has_stray_keys() }

pub fn Entry.has_stray_keys(self) -> Bool { not @stray.is_empty() }

pub fn Entry.is_only_a_sign(self) -> Bool {
  @sign is not none and @litres is none and not @has_stray_keys()
}

pub fn Entry.has_too_many_digits(self) -> Bool { @stray.get(0) is some(key) and key.is_digit() }

// Leaves out the spaces at the end.
pub fn Entry.text(self) -> Text {
  litres = @litres else return "{@sign?.text else ""}{@stray}"
  "{@shown_sign().text}{litres}{@stray}"
}

fn Entry.shown_sign(self) -> Sign { @late_sign?.sign else @sign else :plus }
