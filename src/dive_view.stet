// The screen for a dive.
import extra/term_ui as ui
import ./app { App }
import ./attempt { Attempt }
import ./dive { Defeat }
import ./force { Notation }
import ./gauges
import ./load { letter }
import ./log
import ./log_view
import ./replay { FrameNumber }
import ./sea
import ./styles

const frame_time = 70ms

pub fn show(edit app: App) {
  show_attempt(app.attempt, app.replay_frame, app.notation)
  if app.is_replaying() and ui.every("replay", frame_time) { app.advance_replay() }
}

fn show_attempt(attempt: Attempt, replay_frame: FrameNumber, notation: Notation) {
  title(attempt)
  ui.with_size((columns, rows) => ui.column(height: :fill, () => {
    // The log needs the rest. On a narrow terminal, the numbers matter more than the picture.
    ui.row(height: :fixed(sea.height_within(rows * 3 / 5)), gap: 1, () => {
      if columns > sea.min_width + gauges.width {
        ui.canvas((edit frame) => sea.draw(edit frame, replay.figures(attempt.dive, replay_frame)))
      }

      gauges.show(attempt)
    })

    if attempt.is_slate_out and not attempt.dive.is_over() {
      slate(attempt, notation)
    } else {
      dive_log(attempt, notation)
    }
  }))

  status(attempt)
}

fn title(attempt: Attempt) {
  turn = attempt.dive.log.size + if attempt.dive.is_over() { 0 } else { 1 }
  ui.row(() => {
    ui.label(attempt.wreck.name, style: styles.gold)
    ui.spacer()
    ui.label("Turn {turn}, par {attempt.wreck.par()}")
  })
}

// The wreck's tip comes first, and then an item for each turn.
fn dive_log(attempt: Attempt, notation: Notation) {
  turns = attempt.dive.log
  ui.scroll_list("log", turns.size + 1, follows_end: true, takes_focus: false, item: item => {
    if item == 0 { return ui.text(attempt.wreck.tip) }
    log_view.show(log.lines("Turn {item}", turns[item - 1], notation))
  })

  // A new turn is brought into view even if the player had scrolled back.
  if ui.has_changed("turns", "{turns.size}") { ui.scroll_to("log", turns.size + 1) }
}

// Takes the log's place, and does the coming turn's sums for the player.
fn slate(attempt: Attempt, notation: Notation) {
  ui.scroll("slate", takes_focus: false, children: () => {
    moves = attempt.forecast() catch mistake {
      return ui.label("Slate: {attempt.explain(mistake)}", style: styles.bad)
    }

    log_view.show(log.lines("Slate", moves, notation))
    ui.label("That's only a forecast. Press s to put the slate away.", style: styles.muted)
  })
}

fn status(attempt: Attempt) {
  dive = attempt.dive
  if not attempt.notice.is_empty() {
    ui.label(attempt.notice, style: styles.bad)
  } else if dive.is_cleared() {
    ui.label(
      "{styles.star_row(attempt.stars())}  All the gold is aboard! Press w to choose a wreck.",
      style: styles.good,
    )
  } else if dive.defeat() is some(defeat) {
    ui.label("{why_lost(defeat)} Press r to retry, a for the answer.", style: styles.bad)
  } else {
    ui.label("Type litres to add, or -litres to vent. Enter on the last bag takes the turn.")
  }
}

fn why_lost(defeat: Defeat) -> Text {
  match defeat {
    :ended_with_spill => "Some of the gold is lost. The log shows why."
    :stranded(at) => "The tank can no longer lift {letter(at)}."
    :spilled => "A chest spilled. You can raise the rest."
  }
}
