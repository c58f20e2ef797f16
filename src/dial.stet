// The number on a ground's row, which the player steps or types. As in an order, no key is dropped.
import ./grounds { Ground, Number, last_number }
import ./wrecks { Wreck }

// A good number and its wreck, which is stored because finding it takes a search.
pub data Choice { number: Number, wreck: Wreck }

fn Choice.new(ground: Ground, number: Number) -> Choice {
  Choice { number, wreck: grounds.wreck(ground, number) }
}

// `typed` is shown in place of `kept` until the dial is settled. `choice` is for the number that's
// shown, and is none while that's bad.
pub type Dial {
  pub readonly ground: Ground,
  pub readonly choice: Choice?,
  kept: Number = 1,
  typed: Text? = none,
  is_refused: Bool = false,
}

pub fn Dial.new(ground: Ground) -> Dial { Dial { ground, choice: Choice.new(ground, 1) } }

// What's shown, without the spaces around it.
pub fn Dial.text(self) -> Text { (@typed else return "{@kept}").trim_chars(" ") }

// Returns none if what's been typed isn't a wreck's number.
pub fn Dial.number(self) -> Number? { @choice?.number }

fn read_number(typed: Str) -> Number? { Number.of(try typed.trim_chars(" ").parse_digits(10)) }

// The first keys replace the number that's shown, unless they're only spaces.
pub fn Dial.type_keys(edit self, keys: Str) {
  if @typed is none and keys.trim_chars(" ").is_empty() { return }
  @retype((@typed.take() else "") + keys)
}

pub fn Dial.backspace(edit self) {
  var typed = @typed.take() else "{@kept}"
  _ = typed.pop()
  @retype(typed)
}

fn Dial.retype(edit self, take typed: Text) {
  @choice = read_number(typed).map(number => Choice.new(@ground, number))
  (@typed, @is_refused) = (typed, false)
}

pub fn Dial.step(edit self, offset: Int) {
  number = @number() else return @refuse()
  @set(Number.of(number + offset) else number)
}

// Keeps a good number, and swaps a bad one for the number from before the typing.
pub fn Dial.settle(edit self) {
  if @typed is not none { @set(@number() else @kept) }
}

fn Dial.set(edit self, number: Number) {
  self = Dial { ground: @ground, choice: Choice.new(@ground, number), kept: number }
}

// A bad number isn't complained of until it's used, since it may only be half corrected.
pub fn Dial.refuse(edit self) { @is_refused = true }

pub fn Dial.refusal(self) -> Text? {
  if not @is_refused { return none }

  text = @text()
  if text.is_empty() {
    "Type a wreck's number, from 1 to {last_number}."
  } else if text.bytes.all(key => key.is_digit()) {
    "The wrecks are numbered 1 to {last_number}. Use Backspace to correct it."
  } else {
    "That isn't a whole number from 1 to {last_number}. Use Backspace to correct it."
  }
}
