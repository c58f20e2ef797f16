// One attempt at a wreck: the air, the loads, and the turns that have been taken.
import ./chain
import ./load { Chest, Load, Move, Order }
import ./physics { Litres }

// `tank` is the air that the dive began with, and `log` has a move for each load in each turn.
pub type Dive {
  pub readonly tank: Litres,
  pub readonly stored: Litres,
  pub readonly vented: Litres = 0,
  pub readonly loads: List<Load>,
  pub readonly log: List<List<Move>> = [],
}
  // Every litre is in the tank, in a bag or vented.
  claim @stored + @loads.sum(each => each.air) + @vented == @tank

  // No chain is ever stretched.
  claim chain.are_in_reach(@loads)

// Why a turn can't be taken. A Size is the position of a load.
pub type Refusal = not_in_tank(wanted: Int) | not_in_bag(Size) | out_of_water(Size)

// Why a dive can no longer clear its wreck. A Size is the position of a load.
pub type Defeat = ended_with_spill | stranded(Size) | spilled

pub fn Dive.new(tank: Litres, chests: [Chest]) -> Dive {
  require chain.are_paired(chests)
  claim result.tank == tank and result.stored == tank and result.log.is_empty()
  claim result.loads.size == chests.size and every at, each in result.loads {
    each.chest == chests[at] and each.depth == chests[at].seabed and each.air == 0
  }

  Dive { tank, stored: tank, loads: chests.map(chest => Load.new(chest)) }
}

pub fn Dive.bagged(self) -> Int { @loads.sum(each => each.air) }

pub fn Dive.is_over(self) -> Bool { @loads.all(each => each.fate is not :in_water) }

pub fn Dive.is_cleared(self) -> Bool { @loads.all(each => each.fate is :landed) }

pub fn Dive.has_spilled(self) -> Bool { @loads.any(each => each.fate is :spilled) }

// A dive is lost as soon as a chest spills or is stranded, though the others may still be raised.
pub fn Dive.defeat(self) -> Defeat? {
  if @stranded() is some(at) { return :stranded(at) }
  if not @has_spilled() { return none }
  if @is_over() { :ended_with_spill } else { :spilled }
}

// Finds a load that can never rise again, because the whole tank wouldn't lift it or its partner.
// A dive can be hopeless in subtler ways, which this doesn't notice.
pub fn Dive.stranded(self) -> Size? {
  claim if result is some(at) { at < @loads.size and is_stuck(@loads, @stored, at) }
  claim if result is none {
    every at in 0..@loads.size { not is_stuck(@loads, @stored, at) }
  }

  for at, each in @loads {
    if each.fate is not :in_water or @could_lift(each) { continue }
    if chain.partner(@loads, at) is some((other, _)) and @could_lift(@loads[other]) { continue }
    return at
  }

  none
}

fn Dive.could_lift(self, each: Load) -> Bool {
  claim if each.depth > 0 { result == not is_too_heavy(each, @stored) }

  each.own_spare(@stored) > 0
}

fn air_drawn(orders: [Order]) -> Int { orders.sum(order => max(order, 0)) }

// Air that's vented from one bag is gone, so it doesn't help to fill another in the same turn.
fn Dive.refusal(self, orders: [Order]) -> Refusal? {
  require orders.size == @loads.size

  for at, order in orders {
    if order != 0 and @loads[at].fate is not :in_water { return :out_of_water(at) }
    if -order > @loads[at].air { return :not_in_bag(at) }
  }

  wanted = air_drawn(orders)
  if wanted > @stored { :not_in_tank(wanted) } else { none }
}

// Carries out one order for each load, and then moves all the loads at once.
pub fn Dive.take_turn(edit self, orders: [Order]) {
  require orders.size == @loads.size
  claim never panics
  claim succeeds == (old self).can_obey(orders)
  claim if fails { identical(self, old self) }
  claim if fails Refusal(reason) { (old self).is_true_reason(reason, orders) }

  // The tank gives what was asked of it and is never refilled, and vented air stays vented.
  claim if succeeds { @stored == old @stored - orders.sum(order => max(order, 0)) }
  claim @tank == old @tank and @stored <= old @stored and @vented >= old @vented

  // The log gains one turn, which leads from the old loads to the new ones by the rules.
  claim if succeeds {
    @log.size == (old @log).size + 1
      and @log[..@log.size - 1] == old @log
      and leads_to(@log[@log.size - 1], old @loads, orders, @loads)
  }

  // Those rules take each tug as given, so these say what it has to be.
  claim if succeeds { chain.are_fair_tugs(@log[@log.size - 1]) }
  claim if succeeds { chain.are_exact_tugs(@log[@log.size - 1]) }

  // A chest that `stranded` finds doesn't rise and is still stuck, so no later turn raises it.
  claim every at, before in old @loads {
    if is_stuck(old @loads, old @stored, at) {
      @loads[at].depth >= before.depth and is_stuck(@loads, @stored, at)
    }
  }

  if @refusal(orders) is some(reason) { fail reason }

  moves = chain.move_all(@loads, orders)
  spec before = @loads
  spec stored = @stored

  @stored -= air_drawn(orders)
  @vented += moves.sum(move => move.vented())
  @loads = moves.map(move => move.after)
  prove every at in 0..moves.size {
    if is_stuck(before, stored, at) {
      @loads[at].depth >= before[at].depth and is_stuck(@loads, @stored, at)
    }
  } by {
    stays_stuck(moves, before, stored, orders, @loads, @stored, at)
  }

  @log.push(moves)
}

spec fn Dive.can_obey(self, orders: [Order]) -> Bool {
  orders.size == @loads.size
    and orders.sum(order => max(order, 0)) <= @stored
    and every at, order in orders {
      order == 0 or (@loads[at].depth > 0 and @loads[at].air + order >= 0)
    }
}

spec fn Dive.is_true_reason(self, reason: Refusal, orders: [Order]) -> Bool {
  match reason {
    :not_in_tank(wanted) => wanted == orders.sum(order => max(order, 0)) and wanted > @stored
    :not_in_bag(at) => at < orders.size == @loads.size and @loads[at].air + orders[at] < 0
    :out_of_water(at) =>
      at < orders.size == @loads.size and @loads[at].depth == 0 and orders[at] != 0
  }
}

spec fn leads_to(moves: [Move], before: [Load], orders: [Order], after: [Load]) -> Bool {
  moves.size == before.size == orders.size == after.size and every at, move in moves {
    move.before == before[at]
      and move.order == orders[at]
      and move.after == after[at]
      and move.follows_the_rules()
  }
}

// Whether the load is in the water, and would be too heavy with all this air added to its bag.
spec fn is_too_heavy(each: Load, stored: Int) -> Bool {
  each.depth > 0 and 10 * (each.air + stored) <= each.chest.weight * (10 + each.depth)
}

// Whether the load is too heavy, and so is any that it's still chained to.
spec fn is_stuck(loads: [Load], stored: Int, at: Int) -> Bool {
  0 <= at < loads.size
    and is_too_heavy(loads[at], stored)
    and (at == 0 or loads[at - 1].chest.chain is none or cannot_tow(loads[at - 1], stored))
    and (at + 1 == loads.size or loads[at].chest.chain is none or cannot_tow(loads[at + 1], stored))
}

spec fn cannot_tow(each: Load, stored: Int) -> Bool {
  each.depth == 0 or is_too_heavy(each, stored)
}

// A stuck load has no lift of its own to spare, and nor has its partner. So it can only stay or
// sink, which squeezes its air further.
proof fn stays_stuck(
  moves: [Move],
  before: [Load],
  stored: Int,
  orders: [Order],
  after: [Load],
  left: Int,
  at: Int,
) {
  require leads_to(moves, before, orders, after) and chain.are_in_reach(before)
  require chain.are_fair_tugs(moves) and chain.are_exact_tugs(moves)
  require left == stored - orders.sum(order => max(order, 0)) and left >= 0
  claim if is_stuck(before, stored, at) {
    after[at].depth >= before[at].depth and is_stuck(after, left, at)
  }

  if not is_stuck(before, stored, at) { return }
  heavy_load_stays_down(moves[at], stored, left)
  if at > 0 and before[at - 1].chest.chain is not none {
    heavy_load_stays_down(moves[at - 1], stored, left)

    // The chain to its left can't help it.
    chain.lifts_nothing_by_itself(moves[at - 1], moves[at])
  } else if at + 1 < moves.size and before[at].chest.chain is not none {
    heavy_load_stays_down(moves[at + 1], stored, left)

    // Nor can the chain to its right.
    chain.lifts_nothing_by_itself(moves[at], moves[at + 1])
  }
}

proof fn heavy_load_stays_down(move: Move, stored: Int, left: Int) {
  require move.follows_the_rules() and move.order <= stored - left and left >= 0
  claim if is_too_heavy(move.before, stored) { move.spare - move.tug <= 0 }
  claim if is_too_heavy(move.before, stored) and move.spare <= 0 {
    move.after.depth >= move.before.depth and is_too_heavy(move.after, left)
  }
}
