// Works out the orders that clear a wreck.
import ./dive { Dive }
import ./force { kg }
import ./load { Chest, Order }
import ./physics { Depth, Litres }

// Air is vented in round amounts, as a player would. At least 15 L lie between too much air and too
// little, so this can't step over the right amount.
const vent_step = 5

// The least air that lands a chest with no chain in so many turns. No orders can do it with less,
// since a chest is never deeper for having had all of its air from the start.
pub fn least_air(chest: Chest, turns: Size) -> Litres {
  require turns >= 2  // one to stop at 5 m, and one to land

  var too_little: Litres = 0, enough: Litres = 9999
  while too_little + 1 < enough {
    air = (too_little + enough) / 2
    if depth_with(chest, air, turns - 1) <= physics.step { enough = air } else { too_little = air }
  }

  enough
}

// Where a chest with no chain would be after so many turns, if its air were left alone.
fn depth_with(chest: Chest, air: Litres, turns: Size) -> Depth {
  var depth = chest.seabed
  for _ in 0..turns {
    depth = physics.depth_after(depth, chest.seabed, physics.lift(air, depth) - chest.weight * kg)
  }

  depth
}

// Fills the bags on the first turn, and then only vents what would spill a chest. Returns the dive
// once it's cleared, or none if a chest would sink or a turn would raise nothing.
pub fn raise(chests: [Chest], fills: [Order]) -> Dive? {
  var dive = Dive.new(fills.sum(), chests)
  while not dive.is_cleared() {
    orders = if dive.log.is_empty() { copy fills } else { fills.map(_ => Order(0)) }
    dive = try after_gentle_turn(dive, orders)
    moves = dive.log[dive.log.size - 1]
    if moves.any(move => move.after.depth > move.before.depth) { return none }
    if moves.all(move => move.after.depth == move.before.depth) { return none }
  }

  dive
}

// Lowers the orders until no chest spills. Returns none if a bag runs out of air first.
fn after_gentle_turn(dive: Dive, take orders: List<Order>) -> Dive? {
  loop {
    var trial = copy dive
    trial.take_turn(orders) catch _ { return none }
    if not trial.has_spilled() { return trial }
    for at, each in trial.loads {
      if each.fate is :spilled { orders[at] -= vent_step }
    }
  }
}
