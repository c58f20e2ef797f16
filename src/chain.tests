import ./force { kg }

// Two 50 kg chests on a 10 m chain, over ledges at 30 m and 40 m.
fn pair(left_depth: Depth, right_depth: Depth) -> List<Load> {
  [
    Load { chest: Chest { weight: 50, seabed: 30, chain: 10 }, depth: left_depth },
    Load { chest: Chest { weight: 50, seabed: 40 }, depth: right_depth },
  ]
}

fn tugs(loads: [Load], orders: [Order]) -> (Force, Force) {
  (tug_on(loads, orders, 0), tug_on(loads, orders, 1))
}

test "a taut chain shares the spare lift evenly" {
  // Their own spare lifts are +30 and -10, so each ends up with +10.
  expect tugs(pair(10, 20), [160, 120]) == (-20 * kg, 20 * kg)
}

test "either chest can be the one that tows" {
  expect tugs(pair(20, 10), [120, 160]) == (20 * kg, -20 * kg)
}

test "slack takes up 10 kg of the difference for each 5 m" {
  expect tugs(pair(20, 20), [240, 120]) == (-10 * kg, 10 * kg)
  expect tugs(pair(20, 20), [180, 120]) == (0, 0)
}

test "a chain can't push" { expect tugs(pair(10, 20), [100, 210]) == (0, 0) }

test "a chest that stays on the seabed holds the other, and doesn't drag it down" {
  expect tugs(pair(30, 40), [280, 0]) == (-20 * kg, 20 * kg)
  expect tugs(pair(30, 40), [0, 0]) == (0, 0)
}

test "the chain is unhooked once a chest has surfaced" {
  var loads = pair(5, 15)
  loads[0] = Load { chest: loads[0].chest, depth: 0, fate: :landed }
  expect tugs(loads, [0, 0]) == (0, 0)
}

test "a chain needs a free chest at its other end, within reach" {
  (plain, chained) = (Chest { weight: 1, seabed: 20 }, Chest { weight: 1, seabed: 10, chain: 10 })
  expect are_paired([chained, plain, chained, plain]) and are_paired([])
  expect not are_paired([plain, chained]) and not are_paired([chained, chained, plain])
  expect not are_paired([chained, Chest { weight: 1, seabed: 25 }])
}
