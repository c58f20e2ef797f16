// The opening screen, where the player chooses a wreck.
import extra/term_ui as ui
import extra/tui { Run }
import ./app { App }
import ./attempt { Stars, max_stars }
import ./styles
import ./wrecks { Wreck }

const columns = [
  ui.TableColumn { title: "Wreck", width: :fixed(22) },
  ui.TableColumn { title: "Chests", width: :fixed(7), align: :right },
  ui.TableColumn { title: "Chains", width: :fixed(7), align: :right },
  ui.TableColumn { title: "Depth", width: :fixed(7), align: :right },
  ui.TableColumn { title: "Tank", width: :fixed(8), align: :right },
  ui.TableColumn { title: "Par", width: :fixed(5), align: :right },
  ui.TableColumn { title: "Best", width: :fixed(7), align: :right },
]

pub fn show(edit app: App) {
  ui.column(height: :fill, gap: 1, padding: (4, 1), () => {
    banner()
    ui.text(
      "Raise every chest on one tank of air. Air swells as it rises, so a load that barely lifted "
        + "below can bolt at the surface and spill."
    )
    wreck_list(edit app)
    ui.label("{app.stars.sum()} of {max_stars * app.stars.size} stars", style: styles.gold)
  })

  if ui.is_pressed(:enter, help: "dive") { app.dive() }
}

fn banner() {
  ui.column(() => {
    ui.styled_text([
      Run { text: "▟███▙  °", style: styles.bag },
      Run { text: "  L I F T   T H E   G O L D", style: styles.gold },
    ])
    ui.styled_text([
      Run { text: " [$] ", style: styles.gold },
      Run { text: "°", style: styles.bag },
      Run { text: "           g e n t l y", style: styles.chain },
    ])
  })
}

fn wreck_list(edit app: App) {
  app.highlight(
    ui.table_list("wrecks", columns, wrecks.all.size, app.highlighted, cell: (row, column) => {
      ui.label(cells(wrecks.all[row], app.stars[row])[column], align: columns[column].align)
    })
  )
}

fn cells(wreck: Wreck, stars: Stars) -> List<Text> {
  [
    wreck.name,
    "{wreck.chests.size}",
    "{wreck.chests.count(chest => chest.chain is not none)}",
    "{wreck.depth()} m",
    "{wreck.tank} L",
    "{wreck.par()}",
    styles.star_row(stars),
  ]
}
