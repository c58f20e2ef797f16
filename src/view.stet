// Chooses the screen to show, and handles the keys that work on all of them.
import extra/term_ui as ui
import ./answer_view
import ./app { App }
import ./chart_view
import ./dive_view
import ./line_feeds
import ./question_view
import ./rules_view

// This runs again after every key or timer, so change the state only inside a handler, such as
// `if ui.is_pressed(…)` or `if ui.every(…)`.
pub fn show(edit app: App) {
  line_feeds.ignore_the_rest()
  question_view.take_reply(edit app)
  if app.is_reading_rules {
    rules_view.show(edit app)
  } else {
    match app.screen {
      :chart => chart_view.show(edit app)
      :dive => dive_view.show(edit app)
      :answer => {
        dive_view.show(edit app)
        answer_view.show(edit app)
      }
    }

    other_notation = if app.notation is :fractions { "decimals" } else { "fractions" }
    if app.screen is not :chart and ui.is_pressed(:char('d'), help: other_notation) {
      app.switch_notation()
    }

    if ui.is_pressed(:char('?'), help: "rules") { app.is_reading_rules = true }
  }

  if ui.is_pressed(:char('q'), help: "quit") { app.request(:quit) }
  ui.key_help()
  if app.question is some(question) { question_view.show(edit app, question) }
  if app.has_quit { ui.quit() }
}
