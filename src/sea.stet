// The picture of a dive: the boat, the stepped seabed, and each chest in a lane of its own.
import extra/tui { Color, Frame, Style }
import ./chain
import ./load { Load, letter }
import ./physics { step }
import ./replay { Figure }

// Two rows of sky, the waves, a row for each step of the deepest wreck, and the seabed.
const min_height = 12
pub const min_width = 44

const surface_row = 2
const ruler_width = 9

const sky: Color = :numbered(153)

const waters: [Color; 5] = [
  :numbered(32),
  :numbered(26),
  :numbered(25),
  :numbered(18),
  :numbered(17),
]

const foam: Color = :numbered(195)
const gold: Color = :numbered(220)
const canvas: Color = :numbered(208)
const timber: Color = :numbered(94)
const sand = Style { color: :numbered(180), background: :numbered(137) }
const rock = Style { color: :numbered(95), background: :numbered(58) }

// The tallest picture that fits in so many rows and gives each step the same number of them.
pub fn height_within(rows: Size) -> Size {
  steps = physics.max_depth / step
  min_height + max(rows - min_height, 0) / steps * steps
}

// Where things go in a frame of some size.
type Layout { rows_per_step: Int, lane_width: Int }

fn Layout.new(frame: Frame, loads: [Load]) -> Layout {
  deepest = loads.map(each => each.chest.seabed).max() else panic("a wreck has a chest")
  Layout {
    rows_per_step: max((frame.rows - surface_row - 2) / (deepest / step), 1),
    lane_width: (frame.columns - ruler_width) / loads.size,
  }
}

fn Layout.row(self, metres: Int) -> Int { surface_row + (metres * @rows_per_step).ceil_div(step) }

fn Layout.lane_start(self, at: Size) -> Int { ruler_width + at * @lane_width }

fn Layout.centre(self, at: Size) -> Int { @lane_start(at) + @lane_width / 2 }

// The sky, or water that gets darker with depth.
fn Layout.backdrop(self, row: Int) -> Color {
  if row < surface_row { return sky }
  waters[min((row - surface_row) / (2 * @rows_per_step), waters.size - 1)]
}

// Writes over the sky or the water.
fn Layout.put(self, edit frame: Frame, column: Int, row: Int, text: Str, color: Color) {
  frame.put(column, row, text, Style { color, background: @backdrop(row) })
}

fn Layout.put_in_lane(self, edit frame: Frame, at: Size, row: Int, text: Str, color: Color) {
  @put(edit frame, @centre(at) - text.char_count() / 2, row, text, color)
}

pub fn draw(edit frame: Frame, figures: [Figure]) {
  loads = figures.map(figure => figure.load)
  layout = Layout.new(frame, loads)
  draw_water(edit frame, layout)
  draw_seabed(edit frame, layout, loads)
  draw_boat(edit frame, layout, loads.size)
  for at in 1..loads.size { draw_chain(edit frame, layout, figures, at) }
  for at, figure in figures { draw_figure(edit frame, layout, at, figure) }
}

fn draw_water(edit frame: Frame, layout: Layout) {
  for row in 0..frame.rows {
    layout.put(edit frame, 0, row, " ".repeat(frame.columns), foam)
  }

  layout.put(edit frame, ruler_width, surface_row, "~~-~ ".repeat(frame.columns / 5), foam)

  for depth in 0..=physics.max_depth by step {
    mark = "{"{depth}".pad_start(2)} m ÷{physics.pressure_text(depth)}"
    if layout.row(depth) < frame.rows - 1 {
      layout.put(edit frame, 0, layout.row(depth), mark, foam)
    }
  }
}

fn draw_seabed(edit frame: Frame, layout: Layout, loads: [Load]) {
  for at, each in loads {
    start = layout.lane_start(at)
    width = if at == loads.size - 1 { frame.columns - start } else { layout.lane_width }
    top = layout.row(each.chest.seabed) + 1
    frame.put(start, top, "▒".repeat(max(width, 0)), sand)
    for row in top + 1..frame.rows { frame.put(start, row, "░".repeat(max(width, 0)), rock) }
  }
}

// The deck reaches over every lane, so that each chest can come straight up to it.
fn draw_boat(edit frame: Frame, layout: Layout, lane_count: Size) {
  (stern, bow) = (layout.centre(0) - 5, layout.centre(lane_count - 1) + 4)
  layout.put(edit frame, stern, 1, "▝▜{"█".repeat(max(bow - stern - 3, 0))}▛▘", timber)
  layout.put(edit frame, stern + 1, 0, "▟▙", :numbered(160))
}

// Draws the chain between the load at `at` and the one on its left. It's dotted if it has slack.
fn draw_chain(edit frame: Frame, layout: Layout, figures: [Figure], at: Size) {
  (left, right) = (figures[at - 1], figures[at])
  length = chain.between(left.load, right.load) else return
  (across, down) = if (left.metres - right.metres).abs() == length {
    ("─", "│")
  } else {
    ("┄", "┆")
  }

  (left_row, right_row) = (layout.row(left.metres), layout.row(right.metres))

  bend = layout.lane_start(at)
  for column in layout.centre(at - 1)..layout.centre(at) {
    layout.put(edit frame, column, if column < bend { left_row } else { right_row }, across, foam)
  }

  if left_row == right_row { return }
  for row in min(left_row, right_row)..max(left_row, right_row) {
    layout.put(edit frame, bend, row, down, foam)
  }

  layout.put(edit frame, bend, left_row, if left_row < right_row { "╮" } else { "╯" }, foam)
  layout.put(edit frame, bend, right_row, if left_row < right_row { "╰" } else { "╭" }, foam)
}

// A bag, by the percentage of its chest's weight that it lifts.
table bag_shape(percent: Int) -> Str {
  0..=49    => "▄"
  50..=89   => "▗█▖"
  90..=114  => "▟█▙"
  115..=139 => "▗███▖"
  140..=189 => "▟███▙"
  else      => "▟█████▙"
}

fn draw_figure(edit frame: Frame, layout: Layout, at: Size, figure: Figure) {
  row = layout.row(figure.metres)
  if figure.bubbles is some(metres) {
    layout.put_in_lane(edit frame, at, max(layout.row(metres) - 2, surface_row), "°o°", foam)
  }

  match figure.load.fate {
    :landed => draw_chest(edit frame, layout, at, 0)
    :spilled => layout.put_in_lane(edit frame, at, row, "$.$ .$", gold)
    :in_water => {
      draw_chest(edit frame, layout, at, row)
      layout.put_in_lane(edit frame, at, row - 1, bag(figure), canvas)
    }
  }
}

// The bag swells metre by metre as it rises.
fn bag(figure: Figure) -> Str {
  if figure.load.air == 0 { return "▁" }
  bag_shape(1000 * figure.load.air / ((10 + figure.metres) * figure.load.chest.weight))
}

fn draw_chest(edit frame: Frame, layout: Layout, at: Size, row: Int) {
  style = Style { color: :black, background: gold, bold: true }
  frame.put(layout.centre(at) - 1, row, "[{letter(at)}]", style)
}
