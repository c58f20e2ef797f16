// Chooses the screen to show, and handles the keys that work on more than one.
import extra/term_ui as ui
import ./answer_view
import ./app { App }
import ./chart_view
import ./dive_view
import ./line_feeds
import ./question_view
import ./rules_view

// This runs again after every key or timer, so change the state only inside a handler, such as
// `if ui.is_pressed(…)` or `if ui.every(…)`.
pub fn show(edit app: App) {
  line_feeds.ignore_the_rest()
  question_view.take_reply(edit app)
  match app.screen {
    :chart => chart_view.show(edit app)
    :dive => {
      dive_view.show(edit app)
      dive_view.handle_keys(edit app)
    }
    :answer => {
      // The log would forget how far it was scrolled if it weren't drawn, so the answer covers it.
      dive_view.show(edit app)
      answer_view.show(edit app)
    }
    :rules(_) => rules_view.show(edit app)
  }

  other_notation = if app.notation is :fractions { "decimals" } else { "fractions" }
  if app.screen is :dive | :answer and ui.is_pressed(:char('d'), help: other_notation) {
    app.switch_notation()
  }

  if app.screen is not :rules(_) and ui.is_pressed(:char('?'), help: "rules") { app.show_rules() }
  if ui.is_pressed(:char('q'), help: "quit") { app.request(:quit) }
  ui.key_help()
  if app.question is some(question) { question_view.show(edit app, question) }
  if app.has_quit { ui.quit() }
}
