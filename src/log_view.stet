// Draws lines of sums, for the dive log, the slate and the answer.
import extra/term_ui as ui
import extra/tui { Style }
import ./log { Line, Tone }
import ./styles

table tone_style(tone: Tone) -> Style {
  :heading => styles.muted
  :sums    => styles.plain
  :tug     => styles.chain
  :good    => styles.good
  :bad     => styles.bad
}

pub fn show(lines: [Line]) {
  for line in lines { ui.text(line.text, style: tone_style(line.tone)) }
}
