// The page that shows a wreck's answer.
import extra/term_ui as ui
import extra/tui { Style }
import ./answer
import ./app { App }
import ./log_view

const banner_style = Style { color: :cyan, reverse: true, bold: true }

// This covers the whole screen, including the hints, so it has its own.
pub fn show(app: App) {
  ui.overlay(:center, width: :fill, height: :fill, children: () => {
    wreck = app.attempt.wreck
    ui.label(" The answer to {wreck.name}. This is not your dive.", style: banner_style)
    ui.scroll("answer", () => log_view.show(answer.lines(wreck, app.notation)))
    ui.label("Up, Down, Page Up and Page Down scroll. Escape goes back to your dive.")
    ui.key_help()
  })
}
