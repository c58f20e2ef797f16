// An order as it's being typed for one bag.
import ./load { Order }
import ./physics { Litres }

pub type Digit = Int where 0 <= it <= 9

// `litres` is none until a digit has been typed.
pub data Entry { is_vent: Bool = false, litres: Litres? = none }

// Returns false if the number would be more than any tank holds.
pub fn Entry.type_digit(edit self, digit: Digit) -> Bool {
  @litres = Litres.of((@litres else 0) * 10 + digit) else return false
  true
}

// Takes off the last digit, or the minus if there are no digits.
pub fn Entry.backspace(edit self) {
  match @litres {
    none => @is_vent = false
    some(litres) => @litres = if litres < 10 { none } else { litres / 10 }
  }
}

// A bag that has nothing typed for it is left alone.
pub fn Entry.order(self) -> Order {
  litres = @litres else 0
  if @is_vent { -litres } else { litres }
}

pub fn Entry.text(self) -> Text {
  litres = @litres else return if @is_vent { "-" } else { "" }
  if @is_vent { "-{litres}" } else { "+{litres}" }
}
