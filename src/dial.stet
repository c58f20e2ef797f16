// The number on a ground's row, which the player steps or types. As in an order, no key is dropped.
import ./grounds { Ground, Number, last_number }
import ./wrecks { Wreck }

// `typed` is shown in place of `kept` until the dial is settled. `wreck` is the one whose number is
// shown, and is stored because finding it takes a search.
pub type Dial {
  pub readonly ground: Ground,
  pub readonly wreck: Wreck?,
  kept: Number = 1,
  typed: Text? = none,
  is_refused: Bool = false,
}

pub fn Dial.new(ground: Ground) -> Dial { Dial { ground, wreck: grounds.wreck(ground, 1) } }

// What's shown, without the spaces around it.
pub fn Dial.text(self) -> Text { (@typed else return "{@kept}").trim_chars(" ") }

// Returns none if what's been typed isn't a wreck's number.
pub fn Dial.number(self) -> Number? {
  typed = @typed else return @kept
  Number.of(try typed.trim_chars(" ").parse_digits(10))
}

// The first keys replace the number that's shown, unless they're only spaces.
pub fn Dial.type_keys(edit self, keys: Str) {
  if @typed is none and keys.trim_chars(" ").is_empty() { return }
  @retype((@typed.take() else "") + keys)
}

pub fn Dial.backspace(edit self) {
  var typed = @typed.take() else "{@kept}"
  _ = typed.pop()
  @retype(typed)
}

fn Dial.retype(edit self, take typed: Text) {
  (@typed, @is_refused) = (typed, false)
  @wreck = @number().map(number => grounds.wreck(@ground, number))
}

pub fn Dial.step(edit self, offset: Int) {
  number = @number() else return @refuse()
  @set(Number.of(number + offset) else number)
}

// Keeps a good number, and swaps a bad one for the number from before the typing.
pub fn Dial.settle(edit self) {
  if @typed is not none { @set(@number() else @kept) }
}

fn Dial.set(edit self, number: Number) {
  self = Dial { ground: @ground, wreck: grounds.wreck(@ground, number), kept: number }
}

// A bad number isn't complained of until it's used, since it may only be half corrected.
pub fn Dial.refuse(edit self) { @is_refused = true }

pub fn Dial.refusal(self) -> Text? {
  if not @is_refused { return none }

  text = @text()
  if text.is_empty() {
    "Type a wreck's number, from 1 to {last_number}."
  } else if text.bytes.all(key => key.is_digit()) {
    "The wrecks are numbered 1 to {last_number}. Use Backspace to correct it."
  } else {
    "That isn't a whole number from 1 to {last_number}. Use Backspace to correct it."
  }
}
