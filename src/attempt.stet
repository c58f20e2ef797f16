// A dive as the player runs it: the orders that are being typed, and what's said about them.
import ./dive { Dive, Refusal }
import ./entry { Digit, Entry }
import ./load { Move, Order, letter }
import ./wrecks { Wreck }

pub const max_stars = 3

pub type Stars = Int where 0 <= it <= max_stars

// There's an entry for each load. `notice` says what was wrong with the last key, or is empty.
pub type Attempt {
  pub readonly wreck: Wreck,
  pub readonly dive: Dive,
  pub readonly entries: List<Entry>,
  pub readonly selected: Size = 0,
  pub readonly notice: Text = "",
  pub readonly is_slate_out: Bool = false,
  has_used_slate: Bool = false,
  pub readonly knows_answer: Bool,
}

pub type Command =
  | digit(Digit)
  | add
  | vent
  | space
  | stray(Char)  // a character that has no place in an order
  | backspace
  | previous_bag
  | next_bag
  | confirm  // goes on to the next bag, or takes the turn after the last one
  | toggle_slate

// Why the typed orders can't be a turn: the entry at this position can't be read, or the dive
// refuses what they say.
pub type Mistake = mistyped(Size) | refused(Refusal)

pub fn Attempt.new(wreck: Wreck, knows_answer: Bool = false) -> Attempt {
  entries = List.filled(wreck.chests.size, Entry {})
  Attempt { wreck, dive: wreck.start_dive(), entries, knows_answer }
}

// A dive that's over keeps the stars that it won.
pub fn Attempt.learn_answer(edit self) {
  if not @dive.is_over() { @knows_answer = true }
}

// One star for clearing the wreck. Unless its answer was known, there's another for doing it within
// par, and another for doing it in your head.
pub fn Attempt.stars(self) -> Stars {
  claim if @knows_answer { result <= 1 }

  if not @dive.is_cleared() { return 0 }
  if @knows_answer { return 1 }
  1 + [@dive.log.size <= @wreck.par(), not @has_used_slate].count(is_earned => is_earned)
}

pub fn Attempt.has_typed_orders(self) -> Bool { @entries.any(each => not each.is_blank()) }

// Whether the dive has been begun, and is neither won nor lost.
pub fn Attempt.has_dive_to_lose(self) -> Bool {
  if @dive.is_cleared() or @dive.defeat() is not none { return false }
  not @dive.log.is_empty() or @has_typed_orders()
}

// What the slate shows: the turn that the typed orders would give. It fails if they'd be refused.
pub fn Attempt.forecast(self) -> List<Move> {
  var trial = copy @dive
  give_orders(edit trial, @orders())
  trial.log[trial.log.size - 1]
}

pub fn Attempt.apply(edit self, command: Command) {
  // Only Enter changes the dive, and then by one turn with just the orders that were typed.
  claim identical(@dive, old @dive) or (command is :confirm and has_obeyed(old self, @dive))

  // The slate comes out, and costs its star, just when it's asked for and every order can be read.
  spec is_asked = command is :toggle_slate and not (old @dive).is_over()
  spec can_be_read = every each in old @entries { each.order() is not none }
  spec comes_out = is_asked and can_be_read and not old @is_slate_out
  claim @is_slate_out == (comes_out or (old @is_slate_out and not is_asked))
  claim @has_used_slate == (comes_out or old @has_used_slate)

  if @dive.is_over() { return }

  @notice = ""
  match command {
    :digit(digit) => @entries[@selected].type_digit(digit)
    :add => @entries[@selected].type_sign(:plus)
    :vent => @entries[@selected].type_sign(:minus)
    :space => @entries[@selected].type_space()
    :stray(key) => @entries[@selected].type_stray("{key}")
    :backspace => @entries[@selected].backspace()
    :previous_bag => @select_bag(-1)
    :next_bag => @select_bag(1)
    :confirm => if @bags().last() == @selected { @take_turn() } else { @select_bag(1) }
    :toggle_slate => @toggle_slate()
  }

  // A sign by itself isn't a mistake yet, since its litres may follow.
  if @entries[@selected].has_stray_keys() { @notice = @explain(:mistyped(@selected)) }
}

// An s in an order that can't be read is likely part of the slip, and the slate would have no sums.
fn Attempt.toggle_slate(edit self) {
  if @is_slate_out {
    @is_slate_out = false
  } else if @entries.find_where(each => each.order() is none) is some(at) {
    @notice = @explain(:mistyped(at))
  } else {
    (@is_slate_out, @has_used_slate) = (true, true)
  }
}

// The positions of the loads that are still in the water.
fn Attempt.bags(self) -> List<Size> {
  var bags = List<Size>()
  for at, each in @dive.loads {
    if each.fate is :in_water { bags.push(at) }
  }

  bags
}

fn Attempt.select_bag(edit self, offset: Int) {
  bags = @bags()
  place = bags.find(@selected) else panic("the selected load is in the water")
  @selected = bags[(place + offset).floor_mod(bags.size)]
}

fn Attempt.orders(self) -> List<Order> {
  claim succeeds == every each in @entries { each.order() is not none }
  claim if succeeds {
    result.size == @entries.size and every at, order in result { @entries[at].order() == order }
  }

  var orders = List<Order>()
  for at, each in @entries { orders.push(each.order() else fail Mistake.mistyped(at)) }
  orders
}

fn give_orders(edit dive: Dive, orders: [Order]) {
  dive.take_turn(orders) catch reason { fail Mistake.refused(reason) }
}

// Orders that are refused stay on the screen, to be corrected.
fn Attempt.take_turn(edit self) {
  claim has_obeyed(old self, @dive)
    or (identical(@dive, old @dive) and @entries == old @entries and not @notice.is_empty())

  give_orders(edit @dive, @orders()) catch mistake {
    @notice = @explain(mistake)
    if mistake is :mistyped(at) | :refused(:not_in_bag(at)) { @selected = at }
    return
  }

  @entries = List.filled(@entries.size, Entry {})
  if @bags().first() is some(first) { @selected = first }
}

pub fn Attempt.explain(self, mistake: Mistake) -> Text {
  match mistake {
    :mistyped(at) if @entries[at].has_too_many_digits() => "No tank holds that much."
    :mistyped(at) if @entries[at].is_only_a_sign() =>
      "Bag {letter(at)} has a sign but no litres. Type them, or use Backspace."
    :mistyped(at) =>
      "Bag {letter(at)} takes one whole number of litres. Use Backspace to correct it."
    :refused(:not_in_tank(wanted)) =>
      "That takes {wanted} L, and the tank has only {@dive.stored} L."
    :refused(:not_in_bag(at)) => "Bag {letter(at)} has only {@dive.loads[at].air} L to vent."
    :refused(:out_of_water(at)) => "Bag {letter(at)} is out of the water."
  }
}

// Whether `dive` is the attempt's dive a turn later, in which each bag got the order in its entry.
spec fn has_obeyed(attempt: Attempt, dive: Dive) -> Bool {
  turns = attempt.dive.log.size
  dive.log.size == turns + 1
    and dive.log[turns].size == attempt.entries.size
    and every at, move in dive.log[turns] { attempt.entries[at].order() == move.order }
}
