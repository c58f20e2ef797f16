// Puts the screen together: what's shown, its hints, and any question over it.
import extra/term_ui as ui
import ./answer_view
import ./app { App }
import ./chart_view
import ./controls
import ./dive_view
import ./question_view
import ./rules_view

// This runs again after every key or timer, so change the state only inside a handler, such as
// `if ui.is_pressed(…)` or `if ui.every(…)`.
pub fn show(edit app: App) {
  match app.screen {
    :chart => chart_view.show(edit app)
    :dive => dive_view.show(edit app)
    :answer => {
      // The log would forget how far it was scrolled if it weren't drawn, so the answer covers it.
      dive_view.show(edit app)
      answer_view.show(app)
    }
    :rules(_) => rules_view.show()
  }

  ui.key_help()
  match app.question {
    some(question) => question_view.show(edit app, question)
    none => controls.take_keys(edit app)
  }

  if app.has_quit { ui.quit() }
}
