fn hanging(weight: Kilos, depth: Depth, air: Litres) -> Load {
  Load { chest: Chest { weight, seabed: 40 }, depth, air }
}

test "a chest lands with up to 10 kg to spare, and spills with any more" {
  expect hanging(30, 5, 45).moved(0).after.fate == :in_water
  expect hanging(30, 5, 45).moved(1).after.fate == :landed
  expect hanging(30, 5, 45).moved(15).after.fate == :landed
  expect hanging(30, 5, 45).moved(16).after.fate == :spilled
}

test "a load that barely lifted at 30 m bolts if it's left alone" {
  var load = hanging(40, 30, 161), depths = List<Int>()
  while load.fate is :in_water {
    load = load.moved(0).after
    depths.push(load.depth)
  }

  expect depths == [25, 20, 10, 0] and load.fate == :spilled
}

test "the air that's left in a bag is vented at the surface" {
  expect hanging(30, 10, 80).moved(-15).vented() == 15
  expect hanging(30, 5, 80).moved(-30).vented() == 80
  expect hanging(30, 5, 20).moved(30).vented() == 50
}

expect letter(0) == "A" and letter(3) == "D"
