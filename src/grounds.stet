// Open water: the grounds, and the wreck that each of their numbers stands for.
import random { Rng }
import ./load { Chest, Order }
import ./physics { Depth, Kilos, step }
import ./pilot
import ./wrecks { Wreck }

pub const last_number = 999

pub type Number = Int where 1 <= it <= last_number

pub table Ground | title: Str | shallowest: Depth | deepest: Depth | min_par: Size | max_par: Size {
  shallows       | "Shallows" | 10                | 20             | 2             | 4
  deeps          | "Deeps"    | 20                | 40             | 3             | 6
  tangles        | "Tangles"  | 10                | 40             | 3             | 7
  tows           | "Tows"     | 10                | 40             | 3             | 8
}

fn tip(ground: Ground) -> Text {
  match ground {
    :shallows => "Weight × bar balances a chest, and a litre more starts it up. Each extra 10 kg "
      + "of lift gains it 5 m a turn, if the tank can pay. Stop at 5 m, and vent to land."
    :deeps => "Share out the tank before you type. Spend the spare air on hurrying the slowest "
      + "chests. The others need only enough to arrive by par."
    :tangles => "Work out each chest's own spare lift first. If one would outrun its chain, it "
      + "tugs the other along, and is slowed by as much. Check both before you let them go."
    :tows => "The tank can't lift every chest by its own bag. A litre lifts more where it's "
      + "shallower, so let the upper chest tow, and leave the lower enough air to carry on alone."
  }
}

const min_weight = 20
const weight_count = 101

// What the tank holds beyond what the answer takes.
const min_margin = 5
const max_margin = 40

// A chained chest starts within this many kilograms of its balance.
const max_drawn_spare = 20

// Few chests suit the longer pars, which would hardly turn up if each par got only one try.
const tries_per_par = 20

// The counts of chests and of chains that a chained ground's numbers go round. Neighbours, and the
// last and the first, must differ in their chests, which `draw_ledges` and `draw_weight` rely on.
const chained_shapes: List<(Size, Size)> = [(3, 1), (2, 1), (4, 2), (3, 1), (2, 1), (4, 1)]

// Proposes wrecks until one suits the ground. The tests find all of them, so this always ends.
// Rng's `below` and `sample` are among those that stay the same from one release to the next.
pub fn wreck(ground: Ground, number: Number) -> Wreck uses nothing {
  var rng = random.stream(Int(ground), number)
  loop {
    par = between(ground.min_par, ground.max_par, edit rng)
    for _ in 0..tries_per_par {
      if propose(ground, number, par, edit rng) is some(found) { return found }
    }
  }
}

fn propose(ground: Ground, number: Number, par: Size, edit rng: Rng) -> Wreck? {
  chests = draw_chests(ground, number, edit rng)
  cleared = try pilot.raise(chests, draw_fills(ground, chests, par, edit rng))
  has_tug = cleared.log.any(moves => moves.any(move => move.tug != 0))
  if cleared.log.size != par or (ground is :tangles and not has_tug) { return none }

  taken = cleared.tank - cleared.stored
  var largest = taken + max_margin
  if too_large_tank(ground, chests, par) is some(limit) { largest = min(largest, limit - 1) }
  if largest < taken + min_margin { return none }

  Wreck {
    name: "{ground.title} {number}",
    tip: tip(ground),
    tank: between(taken + min_margin, largest, edit rng),
    chests,
    answer: cleared.log.map(moves => moves.map(move => move.order)),
  }
}

// The least air that would spoil a wreck, by letting a dive beat par or do without a tow.
fn too_large_tank(ground: Ground, chests: [Chest], par: Size) -> Int? {
  match ground {
    :shallows | :deeps if par == 2 => none  // No dive can take just one turn.
    :shallows | :deeps => chests.sum(chest => pilot.least_air(chest, par - 1))
    :tangles => none
    :tows => chests.sum(chest => chest.weight * (10 + chest.seabed)).ceil_div(10)
  }
}

// The air to try in each bag. In the Tows, the lower chest on a chain is left short.
fn draw_fills(ground: Ground, chests: [Chest], par: Size, edit rng: Rng) -> List<Order> {
  var fills = List<Order>()
  for at, chest in chests {
    is_lower = at > 0 and chests[at - 1].chain is not none
    if chest.chain is none and not is_lower {
      fills.push(pilot.least_air(chest, par))
    } else {
      spare = between(1, max_drawn_spare, edit rng)
      lift = if ground is :tows and is_lower { chest.weight - spare } else { chest.weight + spare }
      fills.push((lift * (10 + chest.seabed) / 10).round_up(5))
    }
  }

  fills
}

fn draw_chests(ground: Ground, number: Number, edit rng: Rng) -> List<Chest> {
  var chests = List<Chest>()
  for at, seabed in draw_ledges(ground, number, edit rng) {
    chests.push(Chest { weight: draw_weight(ground, number, at, edit rng), seabed })
  }

  if ground is :tangles | :tows {
    (_, chain_count) = chained_shape(number)
    uppers: List<Size> = if chain_count == 2 { [0, 2] } else { [rng.below(chests.size - 1)] }
    for at in uppers {
      chests[at].chain = chests[at + 1].seabed - chests[at].seabed + step * rng.below(2)
    }
  }

  chests
}

fn chained_shape(number: Number) -> (Size, Size) { chained_shapes[number % chained_shapes.size] }

// Numbers in a row never have the same ledges, so that the next wreck is a new puzzle. Outside the
// Shallows, that's because they never have the same count of chests.
fn draw_ledges(ground: Ground, number: Number, edit rng: Rng) -> List<Depth> {
  var ledges = List<Depth>()
  for depth in ground.shallowest..=ground.deepest by step { ledges.push(depth) }
  match ground {
    // The numbers pick each of the three ledges in turn, and a wreck has that one alone or the
    // other two. There are only 303 lone chests (101 weights on 3 ledges), so only every fourth
    // wreck has one.
    :shallows => {
      one = ledges.remove(number % 3)
      if number % 4 == 1 { [one] } else { ledges }
    }
    :deeps => rng.sample(ledges, 4 - number % 2).sorted()
    :tangles | :tows => rng.sample(ledges, chained_shape(number).0).sorted()
  }
}

// The first two weights come mostly from the number, and not from chance, so that no two wrecks in
// a ground have the same chests:
// - The first steps through all 101 weights, 39 kg at a time, and wraps around. So it differs by 39
//   or 62 kg from the one before, and repeats only every 101 numbers.
// - The second has random tens, but its last digit repeats only every 10 numbers. The two together
//   would take 1,010 numbers to repeat, and a ground has 999.
// - A lone chest has no second weight. But its ledge repeats only every 3 numbers, and lone chests
//   are 4 numbers apart, so the same one would take 101 × 3 × 4 = 1,212 numbers to come back.
fn draw_weight(ground: Ground, number: Number, at: Size, edit rng: Rng) -> Kilos {
  // Tangles and Tows with the same number have the same shape, so each ground starts a step further
  // on. Tows 1 then has the place of Tangles 2, and so on, but those differ in their count of
  // chests.
  place = number + Int(ground)
  min_weight + match at {
    0 => 39 * place % weight_count
    1 => 10 * rng.below(10) + 7 * place % 10
    else => rng.below(weight_count)
  }
}

fn between(low: Int, high: Int, edit rng: Rng) -> Int { low + rng.below(high - low + 1) }
