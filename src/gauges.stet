// The numbers that the player works from: each bag with its order, the chains, and the air.
import unicode
import extra/term_ui as ui
import extra/tui { Run, Style }
import ./attempt { Attempt }
import ./chain
import ./dive { Dive }
import ./entry { Entry }
import ./fields
import ./load { letter }
import ./physics
import ./styles

pub const width = 35

// A good order fits in `order_width`, and a mistyped one may run on to the end of its row.
const order_width = 5
const max_order_width = 7

const stored_style = Style { color: :cyan }
const bagged_style = Style { color: :yellow }

pub fn show(attempt: Attempt) {
  ui.column(width: :fixed(width), () => {
    ui.label("  weight  depth bar    air  order", style: styles.muted)
    for at in 0..attempt.dive.loads.size { bag_row(attempt, at) }
    chain_rows(attempt.dive)
    ui.spacer()
    air_bar(attempt.dive)
    air_sum(attempt.dive)
    ui.spacer()
    ui.label("Spare kg = air ÷ bar - weight", style: styles.muted)
    ui.label("Rise 5 m per 10 kg. Land with ≤ 10.", style: styles.muted)
  })
}

fn bag_row(attempt: Attempt, at: Size) {
  load = attempt.dive.loads[at]
  var runs: List<Run> = [
    Run { text: letter(at), style: styles.gold },
    Run { text: "{load.chest.weight} kg".pad_start(7) },
  ]
  match load.fate {
    :landed => runs.push(Run { text: "   aboard", style: styles.good })
    :spilled => runs.push(Run { text: "   spilled", style: styles.bad })
    :in_water => {
      depth = "{load.depth} m".pad_start(7)
      air = "{load.air} L".pad_start(7)
      runs.push(Run { text: "{depth} {physics.pressure_text(load.depth).pad_start(3)}{air} " })
      runs.push(order_field(attempt, at))
    }
  }

  ui.styled_text(runs, wraps: false)
}

fn order_field(attempt: Attempt, at: Size) -> Run {
  typed = fitted(attempt.entries[at])
  if at == attempt.selected {
    Run { text: "▸{typed}", style: Style { reverse: true, bold: true } }
  } else {
    Run { text: " {typed}" }
  }
}

// Only a mistyped order can be too long. Spaces after an order move it left, but never out of
// sight.
fn fitted(entry: Entry) -> Text {
  shown = fields.visible_end(entry.text(), max_order_width)
  unicode.pad_end(unicode.pad_start(shown, max(order_width - entry.spaces, 0)), order_width + 1)
}

fn chain_rows(dive: Dive) {
  for at in 1..dive.loads.size {
    (left, right) = (dive.loads[at - 1], dive.loads[at])
    length = chain.between(left, right) else continue
    slack = length - (left.depth - right.depth).abs()
    state = if slack == 0 { "taut" } else { "{slack} m slack" }
    ui.label("{letter(at - 1)}-{letter(at)} chain {length} m, {state}", style: styles.chain)
  }
}

fn air_bar(dive: Dive) {
  stored_end = (dive.stored * width).ceil_div(dive.tank)
  bagged_end = ((dive.stored + dive.bagged()) * width).ceil_div(dive.tank)
  ui.styled_text(
    [
      Run { text: "█".repeat(stored_end), style: stored_style },
      Run { text: "▒".repeat(bagged_end - stored_end), style: bagged_style },
      Run { text: "·".repeat(width - bagged_end), style: styles.muted },
    ],
    wraps: false,
  )
}

fn air_sum(dive: Dive) {
  ui.styled_text(
    [
      Run { text: "tank {dive.stored} L", style: Style { ..stored_style, bold: true } },
      Run { text: "  bags {dive.bagged()}", style: bagged_style },
      Run { text: "  vented {dive.vented}", style: styles.muted },
    ],
    wraps: false,
  )
}
