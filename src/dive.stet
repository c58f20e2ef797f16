// One attempt at a wreck: the air, the loads, and the turns that have been taken.
import ./chain
import ./load { Chest, Load, Move, Order }
import ./physics { Litres }

// `tank` is the air that the dive began with, and `log` has a move for each load in each turn.
pub type Dive {
  pub readonly tank: Litres,
  pub readonly stored: Litres,
  pub readonly vented: Litres = 0,
  pub readonly loads: List<Load>,
  pub readonly log: List<List<Move>> = [],
}
  // Every litre is in the tank, in a bag or vented.
  claim @stored + @loads.sum(each => each.air) + @vented == @tank

  // No chain is ever stretched.
  claim chain.are_in_reach(@loads)

// Why a turn can't be taken. A Size is the position of a load.
pub type Refusal = mistyped(Size) | not_in_tank(wanted: Int) | not_in_bag(Size) | out_of_water(Size)

pub fn Dive.new(tank: Litres, chests: [Chest]) -> Dive {
  require chain.are_paired(chests)
  claim result.tank == tank and result.stored == tank and result.log.is_empty()

  Dive { tank, stored: tank, loads: chests.map(chest => Load.new(chest)) }
}

pub fn Dive.bagged(self) -> Int { @loads.sum(each => each.air) }

pub fn Dive.is_over(self) -> Bool { @loads.all(each => each.fate is not :in_water) }

pub fn Dive.is_cleared(self) -> Bool { @loads.all(each => each.fate is :landed) }

// Finds a load that can never rise again, because the whole tank wouldn't lift it or its partner.
// A dive can be hopeless in subtler ways, which this doesn't notice.
pub fn Dive.stranded(self) -> Size? {
  for at, each in @loads {
    if each.fate is not :in_water or @could_lift(each) { continue }
    if chain.partner(@loads, at) is some((other, _)) and @could_lift(@loads[other]) { continue }
    return at
  }

  none
}

fn Dive.could_lift(self, each: Load) -> Bool { each.own_spare(@stored) > 0 }

fn air_drawn(orders: [Order]) -> Int { orders.sum(order => max(order, 0)) }

// Air that's vented from one bag is gone, so it doesn't help to fill another in the same turn.
fn Dive.refusal(self, orders: [Order]) -> Refusal? {
  require orders.size == @loads.size

  for at, order in orders {
    if order != 0 and @loads[at].fate is not :in_water { return :out_of_water(at) }
    if -order > @loads[at].air { return :not_in_bag(at) }
  }

  wanted = air_drawn(orders)
  if wanted > @stored { :not_in_tank(wanted) } else { none }
}

// Carries out one order for each load, and then moves all the loads at once.
pub fn Dive.take_turn(edit self, orders: [Order]) {
  require orders.size == @loads.size
  claim never panics
  claim succeeds == (old self).can_obey(orders)
  claim if fails { identical(self, old self) }

  // The tank gives what was asked of it and is never refilled, and vented air stays vented.
  claim if succeeds { @stored == old @stored - orders.sum(order => max(order, 0)) }
  claim @tank == old @tank and @stored <= old @stored and @vented >= old @vented

  // The log gains one turn, which leads from the old loads to the new ones by the rules.
  claim if succeeds {
    @log.size == (old @log).size + 1
      and @log[..@log.size - 1] == old @log
      and leads_to(@log[@log.size - 1], old @loads, orders, @loads)
  }

  // Those rules take each tug as given, so these say what it has to be.
  claim if succeeds { chain.are_fair_tugs(@log[@log.size - 1]) }
  claim if succeeds { chain.are_exact_tugs(@log[@log.size - 1]) }

  if @refusal(orders) is some(reason) { fail reason }

  moves = chain.move_all(@loads, orders)

  @stored -= air_drawn(orders)
  @vented += moves.sum(move => move.vented())
  @loads = moves.map(move => move.after)
  @log.push(moves)
}

spec fn Dive.can_obey(self, orders: [Order]) -> Bool {
  orders.size == @loads.size
    and orders.sum(order => max(order, 0)) <= @stored
    and every at, order in orders {
      order == 0 or (@loads[at].depth > 0 and @loads[at].air + order >= 0)
    }
}

spec fn leads_to(moves: [Move], before: [Load], orders: [Order], after: [Load]) -> Bool {
  moves.size == before.size == orders.size == after.size and every at, move in moves {
    move.before == before[at]
      and move.order == orders[at]
      and move.after == after[at]
      and move.follows_the_rules()
  }
}
