// The question that's asked before a dive or stars are thrown away, or an answer is first shown.
import extra/term_ui as ui
import ./app { App, Loss, Question }
import ./controls
import ./styles

table title(question: Question) -> Str {
  :leave(:restart)    => "Restart this dive?"
  :leave(:quit)       => "Quit the game?"
  :leave(:move_to(_)) => "Leave this dive for another wreck?"
  :see_answer         => "Show the answer?"
}

// This is drawn over the screen, so that what's behind it keeps its scroll position.
pub fn show(edit app: App, question: Question) {
  ui.dialog("question", title(question), gap: 1, children: () => {
    ui.text(cost(app, question), style: styles.bad)
    ui.text("Press y for yes, or any other key for no.")
    controls.take_reply(edit app)
  })
}

fn cost(app: App, question: Question) -> Text {
  match question {
    :leave(exit) => loss_text(app.loss_by(exit), app.attempt.wreck.name)
    :see_answer => "From now until you quit, clearing {app.attempt.wreck.name} would earn one star "
      + "at most. Stars that you've already won stay."
  }
}

fn loss_text(loss: Loss, wreck_name: Str) -> Text {
  stars_go = "Your {loss.stars.with_noun("star", "stars")} would go"
  progress = loss.dive else return "{stars_go}."

  var parts = List<Text>()
  if progress.turns > 0 { parts.push(progress.turns.with_noun("turn", "turns")) }
  if progress.has_typed_orders { parts.push("what you've typed") }

  var text = "You would lose {parts.join(" and ")} at {wreck_name}."
  if loss.stars > 0 { text.add(" {stars_go} too.") }
  text
}
