// How two chained chests tug on one another. A chain that would otherwise be stretched passes just
// enough lift from the upper chest to the lower one to keep them within its length.
import ./force { Force, kg }
import ./load { Chest, Load, Move, Order }
import ./physics { Depth, lift_per_metre }

// Whether each chain joins two chests that have no other chain, and reaches from ledge to ledge.
pub fn are_paired(chests: [Chest]) -> Bool {
  every at, chest in chests {
    chest.chain is not some(length)
      or (at + 1 < chests.size and can_join(chest, chests[at + 1], length))
  }
}

fn can_join(left: Chest, right: Chest, length: Depth) -> Bool {
  right.chain is none and (left.seabed - right.seabed).abs() <= length
}

// The length of the chain between two neighbours. It's unhooked when either of them surfaces.
pub fn between(left: Load, right: Load) -> Depth? {
  if left.fate is :in_water and right.fate is :in_water { left.chest.chain } else { none }
}

// The position of the load that this one is chained to, and the chain's length.
pub fn partner(loads: [Load], at: Size) -> (Size, Depth)? {
  require at < loads.size

  if at > 0 and between(loads[at - 1], loads[at]) is some(length) { return (at - 1, length) }
  (at + 1, try between(loads[at], try loads.get(at + 1)))
}

// The metres that `upper` can gain on `lower` before the chain is taut.
pub fn slack(upper: Load, lower: Load, length: Depth) -> Int {
  length - (lower.depth - upper.depth)
}

// The metres that `upper` can rise if `lower` lies on the seabed.
pub fn tether(upper: Load, lower: Load, length: Depth) -> Int {
  upper.depth - (lower.chest.seabed - length)
}

// The lift that `upper` hands to `lower`. They split whatever difference in spare lift the slack
// doesn't take up, unless the seabed bears some of the lower chest and so makes the tug smaller.
fn pull(upper: Load, upper_spare: Force, lower: Load, lower_spare: Force, length: Depth) -> Force {
  shared = (upper_spare - lower_spare - slack(upper, lower, length) * lift_per_metre) / 2
  anchored = upper_spare - tether(upper, lower, length) * lift_per_metre
  max(0, min(shared, anchored))
}

// The upward tug on the left chest, which is also the downward tug on the right one.
fn tug_on_left(left: Load, left_order: Order, right: Load, right_order: Order) -> Force {
  require left.can_take(left_order) and right.can_take(right_order)

  length = between(left, right) else return 0
  (left_spare, right_spare) = (left.own_spare(left_order), right.own_spare(right_order))
  pull(right, right_spare, left, left_spare, length)
    - pull(left, left_spare, right, right_spare, length)
}

// The upward tug on one of the loads, once the orders have been carried out.
fn tug_on(loads: [Load], orders: [Order], at: Size) -> Force {
  require at < loads.size == orders.size

  if at + 1 < loads.size and loads[at].chest.chain is not none {
    tug_on_left(loads[at], orders[at], loads[at + 1], orders[at + 1])
  } else if at > 0 {
    -tug_on_left(loads[at - 1], orders[at - 1], loads[at], orders[at])
  } else {
    0
  }
}

// Carries out one order for each load, and moves all the loads at once.
pub fn move_all(loads: [Load], orders: [Order]) -> List<Move> {
  proved require loads.size == orders.size and are_in_reach(loads)
  proved require every at, each in loads { each.can_take(orders[at]) }
  claim result.size == loads.size and are_fair_tugs(result) and are_exact_tugs(result)
  claim every at, move in result {
    move.before == loads[at] and move.order == orders[at] and move.follows_the_rules()
  }

  moves = List.filled_by(loads.size, at => loads[at].moved(orders[at], tug_on(loads, orders, at)))
  prove every at in 1..moves.size { is_fair_tug(moves[at - 1], moves[at]) } by {
    pair_tugs_fairly(moves[at - 1], moves[at])
  }

  prove every at in 1..moves.size { is_exact_tug(moves[at - 1], moves[at]) } by {
    pair_tugs_fairly(moves[at - 1], moves[at])
  }

  moves
}

// The lifts are even, so halving their difference loses nothing.
proof fn pair_tugs_fairly(left: Move, right: Move) {
  require left.before.can_take(left.order) and right.before.can_take(right.order)
  require left.follows_the_rules() and right.follows_the_rules()
  require is_in_reach(left.before, right.before)
  require left.lift % 2 == 0 and right.lift % 2 == 0
  require left.before.chest.chain is none
    or (left.tug == tug_on_left(left.before, left.order, right.before, right.order)
      and right.tug == -left.tug)
  claim is_fair_tug(left, right)
  claim is_exact_tug(left, right)
}

pub spec fn are_in_reach(loads: [Load]) -> Bool {
  every at in 1..loads.size { is_in_reach(loads[at - 1], loads[at]) }
}

pub spec fn is_in_reach(left: Load, right: Load) -> Bool {
  length = left.chest.chain else return true
  right.chest.chain is none
    and (left.chest.seabed - right.chest.seabed).abs() <= length
    and (left.depth == 0 or right.depth == 0 or (left.depth - right.depth).abs() <= length)
}

// What a chain may do in a turn. It pulls equally both ways, and only when it ends up taut or its
// upper chest leaves the water.
pub spec fn is_fair_tug(left: Move, right: Move) -> Bool {
  length = left.before.chest.chain else return true
  if left.before.depth == 0 or right.before.depth == 0 { return left.tug == 0 and right.tug == 0 }

  gap = right.after.depth - left.after.depth
  left.tug + right.tug == 0
    and gap.abs() <= length
    and (left.tug >= 0 or gap == length or left.after.depth == 0)
    and (right.tug >= 0 or gap == -length or right.after.depth == 0)
}

// Every chain tugs fairly, and nothing tugs a chest that has no chain.
pub spec fn are_fair_tugs(moves: [Move]) -> Bool {
  (every at in 1..moves.size { is_fair_tug(moves[at - 1], moves[at]) })
    and every at, move in moves {
      move.tug == 0
        or (at + 1 < moves.size and move.before.chest.chain is not none)
        or (at > 0 and moves[at - 1].before.chest.chain is not none)
    }
}

// The rules page's sum for what `strong` gives to `weak`, which has no more spare lift of its own.
spec fn is_tug_of_the_rules(strong: Move, weak: Move, length: Int) -> Bool {
  (strong_spare, weak_spare) = (strong.spare - strong.tug, weak.spare - weak.tug)
  if weak.after.depth == weak.after.chest.seabed {
    // The strong chest keeps only the lift that takes it to the chain's end.
    to_chains_end = strong.before.depth - (weak.after.depth - length)
    weak.tug == max(strong_spare - 2 * kg * to_chains_end, 0)
  } else {
    can_gain = length - (weak.before.depth - strong.before.depth)
    2 * weak.tug == max(strong_spare - weak_spare - 2 * kg * can_gain, 0)
  }
}

pub spec fn is_exact_tug(left: Move, right: Move) -> Bool {
  length = left.before.chest.chain else return true
  if left.before.depth == 0 or right.before.depth == 0 { return true }

  if left.spare - left.tug >= right.spare - right.tug {
    is_tug_of_the_rules(left, right, length)
  } else {
    is_tug_of_the_rules(right, left, length)
  }
}

// Every chain that's still hooked on passes just the lift that the rules page says.
pub spec fn are_exact_tugs(moves: [Move]) -> Bool {
  every at in 1..moves.size { is_exact_tug(moves[at - 1], moves[at]) }
}

// If neither chest has lift of its own to spare, a chain doesn't give any to either of them.
pub proof fn lifts_nothing_by_itself(left: Move, right: Move) {
  require left.follows_the_rules() and right.follows_the_rules()
  require left.before.chest.chain is not none and is_in_reach(left.before, right.before)
  require is_fair_tug(left, right) and is_exact_tug(left, right)
  claim if left.spare - left.tug <= 0 and right.spare - right.tug <= 0 {
    left.spare <= 0 and right.spare <= 0
  }
}
