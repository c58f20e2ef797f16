import ./dive { Dive }
import ./helpers { read_force }
import ./load { Chest, Load, Order }

// The log of the last of these turns.
fn last_turn(chests: [Chest], turns: [List<Order>]) -> List<Text> {
  var dive = Dive.new(2000, chests)
  for orders in turns { dive.take_turn(orders) }
  lines("Turn {turns.size}", dive.log[turns.size - 1]).map(line => line.text)
}

const apart = [Chest { weight: 30, seabed: 10 }, Chest { weight: 36, seabed: 25 }]
const chained = [Chest { weight: 30, seabed: 10, chain: 10 }, Chest { weight: 40, seabed: 20 }]

test "a turn shows each chest's sums, and why one landed" {
  expect last_turn(apart, [[65, 130], [-15, 10]]) == [
    "Turn 2  order  air ÷ bar     = lift - weight       + tug     = spare",
    "  A       -15   50    1½     33 1/3       30           0      +3 1/3  lands",
    "  B       +10  140     3     46 2/3       36           0     +10 2/3  20→10 m",
    "  A lands gently, with 3 1/3 kg to spare.",
  ]
}

test "a chest that has left the water isn't listed again" {
  expect last_turn(apart, [[200, 0], [0, 0]])[1..]
    == ["  B         0    0    3½          0       36           0         -36  rests"]
}

test "a runaway shows the air that would have saved it" {
  expect last_turn(apart, [[65, 0], [0, 0]])[3]
    == "  A bolts: 13 1/3 kg to spare is over 10. 46 to 60 L would have landed it."
  expect last_turn(apart, [[81, 0]])[3]
    == "  A bolts: 10 1/2 kg to spare is over 10. 61 to 80 L would have stopped it at 5 m."
  expect last_turn(chained, [[200, 120]])[4] == "  A bolts: 35 kg to spare is over 10."
}

test "the air that the log recommends is all that works, and no more" (
  weight: Kilos,
  depth: Depth,
) {
  if depth == 0 { return }
  load = Load.new(Chest { weight, seabed: depth })
  (least, most) = safe_air(weight, depth)
  for air in [least - 1, least, most, most + 1] {
    after = load.moved(air).after
    works = if depth == 5 { after.fate is :landed } else { after.depth == 5 }
    expect works == (least <= air <= most)
  }
}

test "a tug shows its sum" {
  expect last_turn(chained, [[85, 90]])[3] == "  A tugs B: (12 1/2 - (-10)) ÷ 2 = 11 1/4 kg"
  expect last_turn(chained, [[80, 0]])[3]
    == "  B on the seabed anchors A: 10 - 0 that the chain allows = 10 kg"
  expect last_turn(chained, [[0, 150], [80, -75]])[3]
    == "  A tugs B: (10 - (-10) - 10 for slack) ÷ 2 = 5 kg"
  expect last_turn(chained, [[0, 150], [80, -150]])[3]
    == "  B on the seabed anchors A: 10 - 0 that the chain allows = 10 kg"
  expect last_turn(chained, [[50, 270]])[3]
    == "  B tugs A: (50 - (-5) - 40 for slack) ÷ 2 = 7 1/2 kg"
}

// Works out the left side of a tug's line, as a player who was checking it would.
fn evaluate(sum: Str) -> Int {
  var bare = Text(sum)
  for noise in ["÷ 2", "(", ")", "for slack", "that the chain allows"] {
    bare = bare.replace(noise, "")
  }

  terms = bare.split_text(" - ").map(written => read_force(written.trim()))
  difference = terms[0] - terms[1..].sum()
  if sum.contains("÷ 2") { difference / 2 } else { difference }
}

test "the sum that's printed for a tug comes to the tug that was applied" (fills: List<(u8, u8)>) {
  chests = [Chest { weight: 36, seabed: 25, chain: 10 }, Chest { weight: 30, seabed: 35 }]
  var dive = Dive.new(9999, chests)
  for (left, right) in fills.first_items(15) {
    if dive.loads.any(each => each.fate is not :in_water) { return }
    dive.take_turn([Int(left) - dive.loads[0].air, Int(right) - dive.loads[1].air])

    moves = dive.log[dive.log.size - 1]
    reasons = lines("", moves).filter(line => line.tone is :tug)
    expect reasons.size == if moves[0].tug == 0 { 0 } else { 1 }
    for reason in reasons {
      (sum, answer) = (reason.text.cut(':').1 else panic("it has no colon")).cut('=')
      expect evaluate(sum) == moves[0].tug.abs()
      expect answer == " {force.text(moves[0].tug.abs())} kg"
    }
  }
}
