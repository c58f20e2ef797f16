// The dive log's wording: a table of the sums in a turn, and the reasons for each tug, landing and
// spill.
import ./chain
import ./force { Force, Notation, kg }
import ./load { Move, letter }
import ./physics { Depth, Kilos }

pub type Tone = heading | sums | tug | good | bad

pub data Line { text: Text, tone: Tone }

// These hold "Turn 9999", and the longest figures that any wreck's tank can give, such as a tug of
// "-126 115/126". With its outcome, a row fills all 79 columns that the scroll bar leaves.
const title_width = 9
const column_widths = [5, 4, 5, 8, 8, 12, 12]

// `moves` has one move for each load, including those that are already out of the water.
pub fn lines(title: Str, moves: [Move], notation: Notation) -> List<Line> {
  headings: List<Text> = ["order", "air", "÷ bar", "= lift", "- weight", "+ tug", "= spare"]
  var lines: List<Line> = [Line { text: row(title, headings), tone: :heading }]
  for at, move in moves {
    if move.before.fate is :in_water { lines.push(sums(at, move, notation)) }
  }

  for at, move in moves {
    if move.tug < 0 { lines.push(tug_reason(moves, at, notation)) }
  }

  for at, move in moves {
    if move.before.fate is not :in_water { continue }
    match move.after.fate {
      :in_water => {}
      :landed => lines.push(landing_reason(at, move, notation))
      :spilled => lines.push(spill_reason(moves, at, notation))
    }
  }

  lines
}

fn row(title: Str, cells: [Text]) -> Text {
  var text = title.pad_end(title_width)
  for at, cell in cells { text.add(" {cell.pad_start(column_widths[at])}") }
  text
}

fn sums(at: Size, move: Move, notation: Notation) -> Line {
  cells: List<Text> = [
    if move.order > 0 { "+{move.order}" } else { "{move.order}" },
    "{move.before.air + move.order}",
    physics.pressure_text(move.before.depth, notation),
    force.text(move.lift, notation),
    "{move.before.chest.weight}",
    force.signed_text(move.tug, notation),
    force.signed_text(move.spare, notation),
  ]
  Line { text: "{row("  {letter(at)}", cells)}  {outcome(move)}", tone: :sums }
}

fn outcome(move: Move) -> Text {
  match move.after.fate {
    :landed => "lands"
    :spilled => "SPILLS"
    :in_water if move.after.depth != move.before.depth => "{move.before.depth}→{move.after.depth} m"
    :in_water => if move.after.is_resting() { "rests" } else { "hangs" }
  }
}

// A force that's subtracted, in brackets if it's negative.
fn term(amount: Force, notation: Notation) -> Text {
  if amount < 0 { "({force.text(amount, notation)})" } else { force.text(amount, notation) }
}

// Explains the tug that holds back the load at `upper_at`.
fn tug_reason(moves: [Move], upper_at: Size, notation: Notation) -> Line {
  (lower_at, length) = partner(moves, upper_at) else panic("only a chain tugs")
  (upper, lower) = (moves[upper_at], moves[lower_at])
  (upper_name, lower_name) = (letter(upper_at), letter(lower_at))
  upper_spare = force.text(upper.spare - upper.tug, notation)
  slack = chain.slack(upper.before, lower.before, length) * physics.lift_per_metre

  sum = if upper.spare - lower.spare == slack {
    lower_spare = term(lower.spare - lower.tug, notation)
    less_slack = if slack == 0 { "" } else { " - {force.text(slack, notation)} for slack" }
    "{upper_name} tugs {lower_name}: ({upper_spare} - {lower_spare}{less_slack}) ÷ 2"
  } else {
    usable = chain.tether(upper.before, lower.before, length) * physics.lift_per_metre
    "{lower_name} on the seabed anchors {upper_name}: "
      + "{upper_spare} - {term(usable, notation)} that the chain allows"
  }

  Line { text: "  {sum} = {force.text(lower.tug, notation)} kg", tone: :tug }
}

// The chain that the load had as the turn began.
fn partner(moves: [Move], at: Size) -> (Size, Depth)? {
  chain.partner(moves.map(move => move.before), at)
}

fn landing_reason(at: Size, move: Move, notation: Notation) -> Line {
  Line {
    text: "  {letter(at)} lands gently, with {force.text(move.spare, notation)} kg to spare.",
    tone: :good,
  }
}

fn spill_reason(moves: [Move], at: Size, notation: Notation) -> Line {
  move = moves[at]
  var text = "  {letter(at)} bolts: {force.text(move.spare, notation)} kg to spare is over 10."

  // With a chain, the right amount would depend on the other bag too.
  if partner(moves, at) is none {
    (least, most) = safe_air(move.before.chest.weight, move.before.depth)
    goal = if move.before.depth == physics.step { "landed it" } else { "stopped it at 5 m" }
    text.add(" {least} to {most} L would have {goal}.")
  }

  Line { text, tone: :bad }
}

// The least and the most air that bring a lone chest up to 5 m, or land it if it's there already.
fn safe_air(weight: Kilos, depth: Depth) -> (Int, Int) {
  steps = max(depth / physics.step - 1, 1)
  most_lift = weight * kg + steps * physics.lift_per_step
  per_litre = physics.lift(1, depth)
  ((most_lift - physics.lift_per_step) / per_litre + 1, most_lift / per_litre)
}
