import ./helpers { least_draws }

test least_air {
  Chest { weight: 30, seabed: 10 }, 2  => 61
  Chest { weight: 30, seabed: 10 }, 5  => 61
  Chest { weight: 20, seabed: 20 }, 2  => 121
  Chest { weight: 20, seabed: 20 }, 3  => 76
  Chest { weight: 20, seabed: 20 }, 4  => 61
  Chest { weight: 120, seabed: 40 }, 2 => 901
}

type Weight = Int where 20 <= it <= 120

test "the least air lands a chest in time, and no orders do it with less" (weight: Weight) {
  chest = Chest { weight, seabed: 5 * each(2..=8) }
  draws = least_draws(chest, 6)
  expect draws[1] is none
  for turns in 2..=6 {
    air = least_air(chest, turns)
    expect draws[turns] == air
    expect raise([chest], [air]) is some(dive) and dive.is_cleared() and dive.log.size <= turns
  }
}

fn orders_of(dive: Dive?) -> List<List<Order>> {
  (dive else return []).log.map(moves => moves.map(move => move.order))
}

test "air is only vented to stop a spill, and then in fives" {
  expect orders_of(raise([Chest { weight: 30, seabed: 10 }], [65])) == [[65], [-5]]
  expect orders_of(raise([Chest { weight: 30, seabed: 10 }], [99])) == [[79], [-20]]
}

test "one chest can tow another, unless it leaves that too little air to carry on alone" {
  chests = [Chest { weight: 30, seabed: 10, chain: 10 }, Chest { weight: 40, seabed: 20 }]
  expect orders_of(raise(chests, [85, 90])).size == 4
  expect raise(chests, [110, 60]) is none
}

expect raise([Chest { weight: 30, seabed: 10 }], [60]) is none
