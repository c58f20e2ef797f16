// Open water: the grounds, and the wreck that each of their numbers stands for.
import random { Rng }
import ./dive { Dive }
import ./load { Chest, Order }
import ./physics { Depth, Kilos, Litres, step }
import ./pilot
import ./wrecks { Wreck }

pub const last_number = 999

pub type Number = Int where 1 <= it <= last_number

pub table Ground | title: Str | shallowest: Depth | deepest: Depth | min_par: Size | max_par: Size {
  shallows       | "Shallows" | 10                | 20             | 2             | 4
  deeps          | "Deeps"    | 20                | 40             | 3             | 6
}

fn tip(ground: Ground) -> Text {
  match ground {
    :shallows =>
      "Weight × bar balances a chest, and a litre more starts it up. Each extra 10 kg of "
        + "lift gains it another 5 m a turn, if the tank can pay. Stop at 5 m, and vent to land."
    :deeps => "Share out the tank before you type. Spend the spare air on hurrying the slowest "
      + "chests. The others need only enough to arrive by par."
  }
}

const min_weight = 20
const weight_count = 101

// What the tank holds beyond what the answer takes.
const min_margin = 5
const max_margin = 40

// Few chests suit the longer pars, which would hardly turn up if each par got only one try.
const tries_per_par = 20

// Proposes wrecks until one suits the ground. The tests find all of them, so this always ends.
// Rng's `below` and `sample` are among those that stay the same from one release to the next.
pub fn wreck(ground: Ground, number: Number) -> Wreck uses nothing {
  var rng = random.stream(Int(ground), number)
  loop {
    par = between(ground.min_par, ground.max_par, edit rng)
    for _ in 0..tries_per_par {
      if propose(ground, number, par, edit rng) is some(found) { return found }
    }
  }
}

fn propose(ground: Ground, number: Number, par: Size, edit rng: Rng) -> Wreck? {
  chests = draw_chests(ground, number, edit rng)
  answer = try pilot.raise(chests, chests.map(chest => pilot.least_air(chest, par)))
  if answer.log.size != par { return none }

  taken = answer.tank - answer.stored
  var largest = taken + max_margin
  if too_large_tank(chests, par) is some(limit) { largest = min(largest, limit - 1) }
  if largest < taken + min_margin { return none }

  Wreck {
    name: "{ground.title} {number}",
    tip: tip(ground),
    tank: between(taken + min_margin, largest, edit rng),
    chests,
    plan: answer.log.map(moves => moves.map(move => move.order)),
  }
}

// The least air with which a dive could beat par. No dive can take just one turn.
fn too_large_tank(chests: [Chest], par: Size) -> Int? {
  if par > 2 { chests.sum(chest => pilot.least_air(chest, par - 1)) } else { none }
}

fn draw_chests(ground: Ground, number: Number, edit rng: Rng) -> List<Chest> {
  var chests = List<Chest>()
  for at, seabed in draw_ledges(ground, number, edit rng) {
    chests.push(Chest { weight: draw_weight(ground, number, at, edit rng), seabed })
  }

  chests
}

// Numbers in a row never have the same ledges.
fn draw_ledges(ground: Ground, number: Number, edit rng: Rng) -> List<Depth> {
  var ledges = List<Depth>()
  for depth in ground.shallowest..=ground.deepest by step { ledges.push(depth) }
  match ground {
    // There are only 303 lone chests to go round, so every fourth wreck has one.
    :shallows => {
      one = ledges.remove(number % 3)
      if number % 4 == 1 { [one] } else { ledges }
    }
    :deeps => rng.sample(ledges, 4 - number % 2).sorted()
  }
}

// No two numbers have the same chests. The first weight jumps by 39 or 62 kg from each number to
// the next, and only comes round every 101. The second one's last digit comes round every 10, so
// the pair never does. Nor does a lone chest, by its ledge (every 3) and its place (every 4).
fn draw_weight(ground: Ground, number: Number, at: Size, edit rng: Rng) -> Kilos {
  min_weight + match at {
    0 => (39 * number + 23 * Int(ground)) % weight_count
    1 => 10 * rng.below(10) + 7 * number % 10
    else => rng.below(weight_count)
  }
}

fn between(low: Int, high: Int, edit rng: Rng) -> Int { low + rng.below(high - low + 1) }
