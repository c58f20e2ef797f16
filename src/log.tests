import random
import ./dive { Dive }
import ./helpers {
  bar_at, figures_under, largest_tank, letters, random_turns, read_force, single_spaced,
}
import ./load { Chest, Load, Order }
import ./wrecks

// The log of the last of these turns.
fn last_turn(chests: [Chest], turns: [List<Order>], notation: Notation = :fractions) -> List<Text> {
  var dive = Dive.new(2000, chests)
  for orders in turns { dive.take_turn(orders) }
  lines("Turn {turns.size}", dive.log[turns.size - 1], notation).map(line => line.text)
}

const apart = [Chest { weight: 30, seabed: 10 }, Chest { weight: 36, seabed: 25 }]
const chained = [Chest { weight: 30, seabed: 10, chain: 10 }, Chest { weight: 40, seabed: 20 }]

test "a turn shows each chest's sums, and why one landed" {
  expect last_turn(apart, [[65, 130], [-15, 10]]) == [
    "Turn 2    order  air ÷ bar   = lift - weight        + tug      = spare",
    "  A         -15   50    1½   33 1/3       30            0       +3 1/3  lands",
    "  B         +10  140     3   46 2/3       36            0      +10 2/3  20→10 m",
    "  A lands gently, with 3 1/3 kg to spare.",
  ]
}

test "a chest that has left the water isn't listed again" {
  expect last_turn(apart, [[200, 0], [0, 0]])[1..]
    == ["  B           0    0    3½        0       36            0          -36  rests"]
}

test "a runaway shows the air that would have saved it" {
  expect last_turn(apart, [[65, 0], [0, 0]])[3]
    == "  A bolts: 13 1/3 kg to spare is over 10. 46 to 60 L would have landed it."
  expect last_turn(apart, [[81, 0]])[3]
    == "  A bolts: 10 1/2 kg to spare is over 10. 61 to 80 L would have stopped it at 5 m."
  expect last_turn(chained, [[200, 120]])[4] == "  A bolts: 35 kg to spare is over 10."
}

test "the air that the log recommends is all that works, and no more" (
  weight: Kilos,
  depth: Depth,
) {
  if depth == 0 { return }
  load = Load.new(Chest { weight, seabed: depth })
  (least, most) = safe_air(weight, depth)
  for air in [least - 1, least, most, most + 1] {
    after = load.moved(air).after
    works = if depth == 5 { after.fate is :landed } else { after.depth == 5 }
    expect works == (least <= air <= most)
  }
}

test "a tug shows its sum" {
  expect last_turn(chained, [[85, 90]])[3] == "  A tugs B: (12 1/2 - (-10)) ÷ 2 = 11 1/4 kg"
  expect last_turn(chained, [[80, 0]])[3]
    == "  B on the seabed anchors A: 10 - 0 that the chain allows = 10 kg"
  expect last_turn(chained, [[0, 150], [80, -75]])[3]
    == "  A tugs B: (10 - (-10) - 10 for slack) ÷ 2 = 5 kg"
  expect last_turn(chained, [[0, 150], [80, -150]])[3]
    == "  B on the seabed anchors A: 10 - 0 that the chain allows = 10 kg"
  expect last_turn(chained, [[50, 270]])[3]
    == "  B tugs A: (50 - (-5) - 40 for slack) ÷ 2 = 7 1/2 kg"
}

// Works out the left side of a tug's line, as a player who was checking it would.
fn evaluate(sum: Str) -> Int {
  var bare = Text(sum)
  for noise in ["÷ 2", "(", ")", "for slack", "that the chain allows"] {
    bare = bare.replace(noise, "")
  }

  terms = bare.split_text(" - ").map(written => read_force(written.trim()))
  difference = terms[0] - terms[1..].sum()
  if sum.contains("÷ 2") { difference / 2 } else { difference }
}

test "the sum that's printed for a tug comes to the tug that was applied" (fills: List<(u8, u8)>) {
  chests = [Chest { weight: 36, seabed: 25, chain: 10 }, Chest { weight: 30, seabed: 35 }]
  var dive = Dive.new(9999, chests)
  for (left, right) in fills.first_items(15) {
    if dive.loads.any(each => each.fate is not :in_water) { return }
    dive.take_turn([Int(left) - dive.loads[0].air, Int(right) - dive.loads[1].air])

    moves = dive.log[dive.log.size - 1]
    reasons = lines("", moves, :fractions).filter(line => line.tone is :tug)
    expect reasons.size == if moves[0].tug == 0 { 0 } else { 1 }
    for reason in reasons {
      (sum, answer) = (reason.text.cut(':').1 else panic("it has no colon")).cut('=')
      expect evaluate(sum) == moves[0].tug.abs()
      expect answer == " {force.text(moves[0].tug.abs())} kg"
    }
  }
}

test "a turn with two chains names the right chests, and shows which way each is tugged" {
  expect last_turn(wrecks.all[7].chests, [[160, 0, 360, 360]]) == [
    "Turn 1    order  air ÷ bar   = lift - weight        + tug      = spare",
    "  A        +160  160    2½       64       48           -6          +10  15→10 m",
    "  B           0    0    3½        0       32           +6          -26  rests",
    "  C        +360  360    4½       80       54       -9 1/2      +16 1/2  35→25 m",
    "  D        +360  360     5       72       75       +9 1/2       +6 1/2  40→35 m",
    "  B on the seabed anchors A: 16 - 10 that the chain allows = 6 kg",
    "  C tugs D: (26 - (-3) - 10 for slack) ÷ 2 = 9 1/2 kg",
  ]
}

fn signed(amount: Force) -> Text {
  (if amount > 0 { "+" } else { "" }) + force.text(amount)
}

fn expected_row(name: Str, move: Move) -> Text {
  (from, to) = (move.before.depth, move.after.depth)
  ending: Text = if to == 0 {
    if move.spare > 10 * kg { "SPILLS" } else { "lands" }
  } else if to != from {
    "{from}→{to} m"
  } else if to < move.before.chest.seabed {
    "hangs"
  } else {
    "rests"
  }

  "{name} {signed(move.order * kg)} {move.before.air + move.order} {bar_at(from)} "
    + "{force.text(move.lift)} {move.before.chest.weight} {signed(move.tug)} {signed(move.spare)} "
    + ending
}

// The rules page's sum for a tug, from the table's numbers and the depths.
fn expected_tug(moves: [Move], giver: Size, taker: Size, length: Int) -> Text {
  (strong, weak) = (moves[giver], moves[taker])
  strong_spare = strong.lift - strong.before.chest.weight * kg
  weak_spare = weak.lift - weak.before.chest.weight * kg
  slack = 2 * kg * (length + strong.before.depth - weak.before.depth)

  if strong_spare - weak_spare - slack == 2 * weak.tug {
    less_slack = if slack > 0 { " - {force.text(slack)} for slack" } else { "" }
    return "{letters[giver]} tugs {letters[taker]}: ({force.text(strong_spare)} - "
      + "{bracketed(weak_spare)}{less_slack}) ÷ 2 = {force.text(weak.tug)} kg"
  }

  expect weak.after.depth == weak.after.chest.seabed
  allowed = 2 * kg * (length + strong.before.depth - weak.after.depth)
  "{letters[taker]} on the seabed anchors {letters[giver]}: {force.text(strong_spare)} - "
    + "{bracketed(allowed)} that the chain allows = {force.text(strong_spare - allowed)} kg"
}

fn bracketed(amount: Force) -> Text {
  if amount >= 0 { force.text(amount) } else { "({force.text(amount)})" }
}

// The advice is found by trying every amount of air.
fn expected_spill(name: Str, move: Move, is_chained: Bool) -> Text {
  reason = "{name} bolts: {force.text(move.spare)} kg to spare is over 10."
  if is_chained { return reason }

  var safe = List<Int>()
  for air in 0..move.before.air + move.order {
    after = move.before.moved(air - move.before.air).after
    if after.fate is :landed or (after.depth == 5 and move.before.depth > 5) { safe.push(air) }
  }

  goal = if move.before.depth > 5 { "stopped it at 5 m" } else { "landed it" }
  "{reason} {safe[0]} to {safe[safe.size - 1]} L would have {goal}."
}

// All that a turn's log should say below its heading, without the padding.
fn expected_lines(moves: [Move]) -> List<Line> {
  var rows = List<Line>(), tugs = List<Line>(), endings = List<Line>(), hooked = Set<Size>()
  for at, move in moves {
    if move.before.depth == 0 { continue }
    rows.push(Line { text: expected_row(letters[at], move), tone: :sums })

    if move.before.chest.chain is some(length) and moves[at + 1].before.depth > 0 {
      hooked.extend([at, at + 1])
      (giver, taker) = if move.tug < 0 { (at, at + 1) } else { (at + 1, at) }
      if move.tug != 0 {
        tugs.push(Line { text: expected_tug(moves, giver, taker, length), tone: :tug })
      }
    }

    if move.after.fate is :landed {
      text = "{letters[at]} lands gently, with {force.text(move.spare)} kg to spare."
      endings.push(Line { text, tone: :good })
    } else if move.after.fate is :spilled {
      endings.push(Line { text: expected_spill(letters[at], move, hooked.has(at)), tone: :bad })
    }
  }

  rows + tugs + endings
}

// Checks each turn of a careless dive with plenty of air, and returns the lines that it saw.
fn check_dive(chests: [Chest], seed: u64) -> List<Text> {
  var dive = Dive.new(9999, chests), seen = List<Text>()
  for orders in random_turns(dive, seed) { dive.take_turn(orders) }
  for moves in dive.log {
    written =
      lines("", moves, :fractions)[1..].map(line => Line { ..line, text: single_spaced(line.text) })
    expect written == expected_lines(moves)
    seen.append(written.map(line => line.text))
  }

  seen
}

test "every word and number in the log agrees with the moves, at every wreck" (seed: u64) {
  _ = check_dive(wrecks.all[each(0..wrecks.all.size)].chests, seed)
}

test "careless dives reach everything that the log can say" {
  var seen = List<Text>()
  for seed in 0..60 { seen.append(check_dive(wrecks.all[7].chests, u64(seed))) }

  tugs = ["A tugs B", "B tugs A", "C tugs D", "D tugs C", "for slack", "anchors A", "anchors D"]
  endings = ["hangs", "rests", "D lands", "D bolts", "have landed it", "have stopped it"]
  expect (tugs[..] + endings).filter(phrase => not seen.any(line => line.contains(phrase))) == []
}

test "decimals keep their columns, signs and brackets, beside what has to stay a fraction" {
  expect last_turn(chained, [[85, 90]], :decimals) == [
    "Turn 1    order  air ÷ bar   = lift - weight        + tug      = spare",
    "  A         +85   85     2     42.5       30      -11 1/4       +1 1/4  10→5 m",
    "  B         +90   90     3       30       40      +11 1/4       +1 1/4  20→15 m",
    "  A tugs B: (12.5 - (-10)) ÷ 2 = 11 1/4 kg",
  ]
  expect last_turn(chained, [[59, 270]], :decimals)[3]
    == "  B tugs A: (50 - (-0.5) - 40 for slack) ÷ 2 = 5 1/4 kg"
  expect last_turn(chained, [[81, 0]], :decimals)[3]
    == "  B on the seabed anchors A: 10.5 - 0 that the chain allows = 10.5 kg"
}

test "a chest that rises on a sliver of lift isn't shown with none" {
  row = last_turn(wrecks.all[7].chests, [[0, 0, 298, 364]], :decimals)[4]
  expect single_spaced(row) == "D +364 364 5 72.8 75 +2 19/90 +1/90 40→35 m"
}

// Converts a line by hand, as the player used to.
fn in_decimals(line: Str) -> Text {
  var text = line.replace("½", ".5") + " "
  tenths = ["1/10", "1/5", "3/10", "2/5", "1/2", "3/5", "7/10", "4/5", "9/10"]
  for at, fraction in tenths {
    for after in [" ", ")"] {
      for digit in 0..10 {
        text = text.replace("{digit} {fraction}{after}", "{digit}.{at + 1}{after}")
      }

      for before in [" ", "(", "+", "-"] {
        text = text.replace("{before}{fraction}{after}", "{before}0.{at + 1}{after}")
      }
    }
  }

  single_spaced(text)
}

test "with decimals, every line says the same, and its columns end in the same places" (seed: u64) {
  var dive = Dive.new(9999, wrecks.all[each(0..wrecks.all.size)].chests)
  for orders in random_turns(dive, seed) { dive.take_turn(orders) }
  for moves in dive.log {
    (before, after) = (lines("", moves, :fractions), lines("", moves, :decimals))
    expect after.map(line => (line.tone, single_spaced(line.text)))
      == before.map(line => (line.tone, in_decimals(line.text)))
    for row in after.filter(line => line.tone is :sums) {
      // No figure stops short of its heading's end, and none is cut in two there.
      figures = figures_under(before[0].text, row.text)
      expect figures[..7].all(figure => not figure.is_empty() and not figure.ends_with(" "))
      expect single_spaced(figures.join(" ")) == single_spaced(row.text[3..])
    }
  }
}

expect wrecks.all.all(wreck => wreck.tank <= largest_tank)

// A row has to leave the last of 80 columns for the scroll bar.
fn expect_in_columns(title: Str, moves: [Move], notation: Notation) {
  written = lines(title, moves, notation)
  in_water = moves.filter(move => move.before.depth > 0)
  for at, move in in_water {
    figures = figures_under(written[0].text, written[at + 1].text)
    expect (title, figures)
      == (
        title,
        [
          signed(move.order * kg),
          "{move.before.air + move.order}",
          physics.pressure_text(move.before.depth, notation),
          force.text(move.lift, notation),
          "{move.before.chest.weight}",
          force.signed_text(move.tug, notation),
          force.signed_text(move.spare, notation),
          "  {outcome(move)}",
        ],
      )
  }

  for line in written {
    if line.tone is :heading | :sums | :tug { expect line.text.char_count() <= 79 }
  }
}

test "each figure ends under its heading, for any orders, ledges and turn" (seed: u64) {
  var rng = random.new(seed)
  for upper in 5..=40 by 5 {
    for lower in upper..=40 by 5 {
      chain = min(lower - upper + 5 * rng.below(2), 40)
      var dive = Dive.new(largest_tank, [
        Chest { weight: 20 + rng.below(101), seabed: upper, chain },
        Chest { weight: 20 + rng.below(101), seabed: lower },
      ])
      for _ in 0..3 {
        var orders = List<Order>(), stored: Int = dive.stored
        for load in dive.loads {
          most = if load.depth == 0 { 0 } else { stored / [1, 4, 16][rng.below(3)] }
          order = rng.below(load.air + most + 1) - load.air
          stored -= max(order, 0)
          orders.push(order)
        }

        dive.take_turn(orders)
        title = ["Slate", "Turn 9", "Turn 99", "Turn 999", "Turn 9999"][rng.below(5)]
        for notation in Notation.all {
          expect_in_columns(title, dive.log[dive.log.size - 1], notation)
        }
      }
    }
  }
}
