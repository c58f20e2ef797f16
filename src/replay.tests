import ./load { Chest }

fn runaway() -> Dive {
  var dive = Dive.new(400, [Chest { weight: 40, seabed: 20 }])
  dive.take_turn([150])
  dive.take_turn([-10])
  dive.take_turn([200])
  dive
}

test "a runaway rises with its bag full, and then its coins sink to the seabed" {
  shown = [0, 9, 10, 15, 20].map(frame => figures(runaway(), frame)[0])
  expect shown.map(each => each.metres) == [5, 1, 0, 10, 20]
  expect shown.map(each => each.load.air) == [340, 340, 0, 0, 0]
}

test "the coins from an earlier spill stay on the seabed" {
  var dive = Dive.new(400, [Chest { weight: 20, seabed: 10 }, Chest { weight: 40, seabed: 20 }])
  dive.take_turn([100, 0])
  dive.take_turn([0, 0])
  expect figures(dive, each(0, last_frame))[0].metres == 10
}

test "vented air rises ahead of the bag, and is gone when the load stops" {
  var dive = Dive.new(400, [Chest { weight: 40, seabed: 20 }])
  dive.take_turn([120])
  expect figures(dive, 5)[0].bubbles is none
  dive.take_turn([-10])
  expect figures(dive, 5)[0].bubbles == 10
  expect figures(dive, last_frame) == [Figure { load: dive.loads[0], metres: 20 }]
}
