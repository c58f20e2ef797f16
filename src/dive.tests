fn two_chests() -> Dive {
  Dive.new(200, [Chest { weight: 20, seabed: 10 }, Chest { weight: 40, seabed: 20 }])
}

fn accounts(dive: Dive) -> (Int, Int, Int) { (dive.stored, dive.bagged(), dive.vented) }

test "air goes from the tank to the bags, and from there is vented" {
  var dive = two_chests()
  dive.take_turn([45, 130])
  expect accounts(dive) == (25, 175, 0)
  dive.take_turn([0, 0])
  expect accounts(dive) == (25, 130, 45) and not dive.is_over()
  dive.take_turn([0, -65])
  expect accounts(dive) == (25, 0, 175) and dive.is_cleared() and dive.log.size == 3
}

test "a spill leaves the other chests to be raised, but the wreck isn't cleared" {
  var dive = two_chests()
  dive.take_turn([70, 130])
  expect dive.loads[0].fate == :spilled and not dive.is_over()
  dive.take_turn([0, 0])
  dive.take_turn([0, -65])
  expect dive.is_over() and not dive.is_cleared()
}

test "orders that can't be carried out are refused" {
  var dive = two_chests()
  expect dive.take_turn([100, 101]) fails :not_in_tank(201)
  dive.take_turn([100, 100])
  expect dive.take_turn([1, 0]) fails :out_of_water(0)
  expect dive.take_turn([0, -101]) fails :not_in_bag(1)
  expect dive.log.size == 1
}

test "air can't be passed from one bag to another" {
  var dive = two_chests()
  dive.take_turn([40, 120])
  expect dive.take_turn([-40, 41]) fails :not_in_tank(41)
}

test "a bag can tow a chest that its own air would never lift" {
  chests = [Chest { weight: 30, seabed: 10, chain: 10 }, Chest { weight: 40, seabed: 20 }]
  var dive = Dive.new(200, chests)
  dive.take_turn([85, 85])
  expect dive.loads.map(each => each.depth) == [5, 15]

  // A lands, and B is left to its own bag, which has swollen enough by now.
  dive.take_turn([-30, 0])
  expect dive.loads.map(each => each.depth) == [0, 10] and dive.log[1][1].tug > 0
  dive.take_turn([0, 0])
  expect dive.loads[1].depth == 5 and dive.log[2][1].tug == 0
}

test "a chest is stranded once the rest of the tank wouldn't lift it" {
  var enough = two_chests(), short = two_chests()
  enough.take_turn([79, 0])
  short.take_turn([80, 0])
  expect enough.stranded() is none and short.stranded() == 1
}

test "a dive is lost by a spill or a stranded chest, and a stranded one is named first" {
  var spilled = two_chests(), both = two_chests()
  expect spilled.defeat() is none
  spilled.take_turn([70, 130])
  expect spilled.defeat() == :spilled
  spilled.take_turn([0, 0])
  spilled.take_turn([0, -65])
  expect spilled.defeat() == :ended_with_spill

  both.take_turn([80, 0])
  expect both.has_spilled() and both.defeat() == :stranded(1)
}

test "a chest isn't stranded while its partner could tow it" {
  chests = [Chest { weight: 30, seabed: 10, chain: 10 }, Chest { weight: 40, seabed: 20 }]
  expect Dive.new(61, chests).stranded() is none and Dive.new(60, chests).stranded() == 0
}

test "the air that's in the bag of a chest on the seabed counts toward lifting it" {
  var dive = Dive.new(61, [Chest { weight: 30, seabed: 10 }])
  dive.take_turn([60])
  expect dive.loads[0].is_resting() and dive.stranded() is none
  dive.take_turn([1])
  dive.take_turn([-15])
  expect dive.is_cleared()
}

test "a chest isn't stranded while the chest on either side of its chain could tow it" {
  (heavy, light) = (Chest { weight: 40, seabed: 10 }, Chest { weight: 20, seabed: 10 })
  chests = each([Chest { ..heavy, chain: 5 }, light], [Chest { ..light, chain: 5 }, heavy])
  expect Dive.new(41, chests).stranded() is none and Dive.new(40, chests).stranded() == 0
}
