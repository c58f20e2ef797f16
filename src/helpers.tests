import random
import ./dive { Dive }
import ./force { kg }
import ./load { Chest, Order }

// These are written out, so that a test doesn't share a slip with the code.
pub const letters: List<Text> = ["A", "B", "C", "D"]
const bars: List<Text> = ["1", "1½", "2", "2½", "3", "3½", "4", "4½", "5"]

// No wreck has more air than this, so the log's columns needn't hold the sums for more.
pub const largest_tank = 2000

pub fn bar_at(metres: Int) -> Text { bars[metres / 5] }

pub fn single_spaced(text: Str) -> Text { text.words().list().join(" ") }

// Reads a mixed number of kilograms, such as "-28 4/7", which has to be in its lowest terms.
pub fn read_force(written: Str) -> Int {
  var total = 0
  for word in written.trim_prefix("-").words() {
    (top, bottom) = word.cut('/')
    numerator = top.to_int() else panic("{top} isn't a number")
    denominator = (bottom else "1").to_int() else panic("{word} isn't a fraction")
    if numerator.gcd(denominator) != 1 or kg % denominator != 0 { panic("{word} isn't reduced") }
    total += numerator * (kg / denominator)
  }

  if written.starts_with("-") { -total } else { total }
}

// Reads a decimal that has one figure after its point, such as "-0.5".
pub fn read_decimal(written: Str) -> Int {
  (whole, some(figure)) = written.trim_prefix("-").cut('.') else panic("{written} has no point")
  if whole.is_empty() or figure.size != 1 or figure == "0" { panic("{written} isn't short") }
  tenths = "{whole}{figure}".parse_digits(10) else panic("{written} isn't a number")
  (if written.starts_with("-") { -tenths } else { tenths }) * kg / 10
}

// The orders for up to twelve turns of a careless dive, none of which is refused. Most leave a
// chest within 25 kg of its balance, where it can rise, hang, sink or tow.
pub fn random_turns(take dive: Dive, seed: u64) -> List<List<Order>> {
  var rng = random.new(seed), turns = List<List<Order>>()
  while turns.size < 12 and not dive.is_over() {
    var orders = List<Order>(), stored: Int = dive.stored
    for load in dive.loads {
      aim = (load.chest.weight - 25 + rng.below(51)) * (10 + load.depth) / 10
      is_left_alone = load.depth == 0 or rng.below(4) == 0
      order = if is_left_alone { 0 } else { (aim - load.air).clamp(-load.air, stored) }
      stored -= max(order, 0)
      orders.push(order)
    }

    dive.take_turn(orders)
    turns.push(orders)
  }

  turns
}

// What a person would take these keys to mean: one whole number, whose last sign counts, with any
// spaces around it. Only typing nothing else leaves the bag alone.
pub fn meaning(keys: Str) -> Int? {
  if keys.trim_chars(" ").is_empty() { return 0 }

  litres = try keys.trim_chars(ascii_set("+- ")).parse_digits(10)
  if litres > 9999 { return none }
  if keys.bytes.last_where(key => key is '+' | '-') == '-' { -litres } else { litres }
}

// For each number of turns up to `most_turns`, the least air that any orders take from the tank to
// land this chest by then. It tries every amount of air on every turn, by the rules page's sums.
pub fn least_draws(chest: Chest, most_turns: Size) -> List<Int?> {
  too_much = (chest.weight + 2 * chest.seabed) * (10 + chest.seabed) / 10  // spills from any depth
  never_there = 1_000_000
  nowhere = List.filled(chest.seabed / 5 + 1, List.filled(too_much + 1, never_there))

  // `drawn[steps][air]` is the least that has been drawn by a chest so deep, with so much air.
  var drawn = copy nowhere, to_land = never_there, draws: List<Int?> = [none]
  drawn[chest.seabed / 5][0] = 0
  for _ in 0..most_turns {
    var next = copy nowhere
    for steps in 1..drawn.size {
      edit costs = drawn[steps]
      for air in reverse 0..too_much { costs[air] = min(costs[air], costs[air + 1]) }  // venting
      if costs[0] == never_there { continue }

      for air in 0..=too_much {
        if air > 0 { costs[air] = min(costs[air], costs[air - 1] + 1) }  // adding
        half_bars = steps + 2
        rise = (2 * air - chest.weight * half_bars).ceil_div(10 * half_bars)
        after = min(steps - rise, drawn.size - 1)
        if after > 0 { next[after][air] = min(next[after][air], costs[air]) }
        if after == 0 and rise == 1 { to_land = min(to_land, costs[air]) }
      }
    }

    drawn = next
    draws.push(if to_land < never_there { to_land } else { none })
  }

  draws
}

// The orders in the rows of a log, as they're written. A bag's row has its letter and then a
// number.
pub fn orders_in(rows: [Text]) -> List<Text> {
  rows.filter_map(row => {
    [bag, order, ..] = row.words().list() else return none
    if letters.has(bag) and order.to_int() is not none { Text(order) } else { none }
  })
}

// What a row of sums has under each heading, and then its outcome. A figure that doesn't end just
// under its heading comes out cut short or padded.
pub fn figures_under(headings: Str, row: Str) -> List<Text> {
  cells = row.replace("┃", "").pad_end(80).char_list().map(cell => "{cell}")
  var figures = List<Text>(), start = 3
  for heading in ["order", "air", "÷ bar", "= lift", "- weight", "+ tug", "= spare"] {
    (before, some(_)) = headings.cut_text(heading) else panic("{headings} has no {heading}")
    end = before.char_count() + heading.char_count()
    figures.push(cells[start..end].join("").trim_start())
    start = end
  }

  figures + [Text(cells[start..].join("").trim_end())]
}
