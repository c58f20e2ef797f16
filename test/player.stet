// Runs the built program, PROGRAM, on a terminal of its own, for the scripts to type into.
import exec
import settings
import tasks
import extra/tui

// `screen` is a terminal emulator.
pub type Player { child: exec.Child, screen: tui.Pane }

pub fn Player.start(rows: u16) -> Player {
  program = settings.program("PROGRAM") else panic("PROGRAM isn't set")
  options = exec.Start {
    input: :terminal,
    output: :terminal,
    rows,
    columns: 80,
    input_permit: exec.any_input(),
  }

  :started(child) = exec.start(program, options) else panic("it didn't start")
  var player = Player { child, screen: tui.Pane.new(80, rows, 0) }
  player.press("", "The Rowing Boat")
  player
}

pub fn Player.text(self) -> Text { @screen.frame(0).text() }

// Types the keys, and waits until the screen shows `text`.
pub fn Player.press(edit self, keys: Str, text: Str) {
  terminal = Exec.stream(@child, :input) else panic("it has no terminal")
  terminal.add(keys.bytes)
  while not @text().contains(text) {
    output = tasks.limit_waits(10s, () => terminal.next()) catch _ { none }
    _ = @screen.push(output else panic("it didn't show {text}, but {@text()}"))
  }
}

// There have to be stars, since it says yes to losing them.
pub fn Player.quit(take self) {
  @press("q", "would go")
  terminal = Exec.stream(@child, :input) else panic("it has no terminal")
  terminal.add("y".bytes)

  // Read to the end, since it can't end while the terminal's buffer is full.
  while tasks.limit_waits(10s, () => terminal.next()) is not none {}
  if not exec.wait_for_end(@child) is :exited(0) { panic("it didn't end cleanly") }
}
