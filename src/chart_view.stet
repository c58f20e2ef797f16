// The opening screen, where the player chooses a wreck.
import extra/term_ui as ui
import extra/tui { Run }
import ./app { App }
import ./attempt { Stars, max_stars }
import ./chart { Row }
import ./dial { Dial }
import ./fields
import ./grounds
import ./styles
import ./wrecks { Wreck }

const name_width = 22

const columns = [
  ui.TableColumn { title: "Wreck", width: :fixed(name_width) },
  ui.TableColumn { title: "Chests", width: :fixed(7), align: :right },
  ui.TableColumn { title: "Chains", width: :fixed(7), align: :right },
  ui.TableColumn { title: "Depth", width: :fixed(7), align: :right },
  ui.TableColumn { title: "Tank", width: :fixed(8), align: :right },
  ui.TableColumn { title: "Par", width: :fixed(5), align: :right },
  ui.TableColumn { title: "Best", width: :fixed(7), align: :right },
]

pub fn show(edit app: App) {
  ui.label("")
  ui.column(height: :fill, gap: 1, padding: (4, 0), () => {
    banner()
    ui.text(
      "Raise every chest on one tank of air. Air swells as it rises, so a load that barely lifted "
        + "below can bolt at the surface and spill."
    )
    wreck_list(edit app)
    star_totals(app)
  })

  status(app)
}

fn banner() {
  ui.column(() => {
    ui.styled_text([
      Run { text: "▟███▙  °", style: styles.bag },
      Run { text: "  L I F T   T H E   G O L D", style: styles.gold },
    ])
    ui.styled_text([
      Run { text: " [$] ", style: styles.gold },
      Run { text: "°", style: styles.bag },
      Run { text: "           g e n t l y", style: styles.chain },
    ])
  })
}

fn wreck_list(edit app: App) {
  cells = app.chart.rows.map(row => cells_of(app, row))
  app.chart.highlight(
    ui.table_list(
      "wrecks",
      columns,
      cells.size,
      app.chart.highlighted,
      cell: (row, column) => ui.label(cells[row][column], align: columns[column].align),
    )
  )
}

// The row's text in each column.
fn cells_of(app: App, row: Row) -> List<Text> {
  match row {
    :named(at) => [wrecks.all[at].name] + figures(wrecks.all[at], app.best(:named(at)))
    :ground(dial) => [name(dial)] + match dial.choice {
      some(choice) => figures(choice.wreck, app.best(:numbered(dial.ground, choice.number)))
      none => List.filled(columns.size - 1, Text("-"))
    }
  }
}

fn name(dial: Dial) -> Text {
  title = "{dial.ground.title} "
  title + fields.visible_end(dial.text(), name_width - title.size)
}

fn figures(wreck: Wreck, stars: Stars) -> List<Text> {
  [
    "{wreck.chests.size}",
    "{wreck.chests.count(chest => chest.chain is not none)}",
    "{wreck.depth()} m",
    "{wreck.tank} L",
    "{wreck.par()}",
    styles.star_row(stars),
  ]
}

fn star_totals(app: App) {
  open_water = app.open_water_stars()
  named = "{app.total_stars() - open_water} of {max_stars * wrecks.all.size} stars"
  ui.label("{named}, and {open_water} in open water", style: styles.gold)
}

fn status(app: App) {
  dial = app.chart.dial()
    else return ui.label("Up and Down choose a wreck. The last four rows are open water.")
  if dial.refusal() is some(reason) {
    ui.label(reason, style: styles.bad)
  } else {
    ui.label(
      "Type a wreck's number, from 1 to {grounds.last_number}, or step it with Left and Right."
    )
  }
}
