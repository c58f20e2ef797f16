// These tests run the real main on a fake terminal. Time is simulated, so waiting takes no time.
import random
import sockets { FakeSignals }
import system { FakeEnv, FakeLog, FakeStdin, FakeStdout }
import tasks
import unix { FakeTerminal }
import extra/tui
import ./keystrokes { click, ctrl_c, down, on_keypad, pasted, wheel_up, with_alt }

with Env = FakeEnv.new(),
  Log = FakeLog.new(),
  Signals = FakeSignals.new(),
  Stdin = FakeStdin { input: [], stays_open: true },
  Stdout, Console = FakeStdout.new(),
  Terminal = FakeTerminal.new()

// Plays a new game whose input arrives in these pieces, and returns its last screen.
fn run_main_on(pieces: [Text]) -> Text {
  start = Stdout.out.size
  for at, piece in pieces { Stdin.after(10ms * (at + 1), piece) }
  Stdin.after(1m, ctrl_c)
  expect main() == 130

  (drawn, _) = Stdout.out[start..].cut_bytes("\x1b[?1049l")  // That puts the terminal back.
  var pane = tui.Pane.new(80, 24, 0)
  _ = pane.push(drawn)
  pane.frame(0).text()
}

test "q quits, and the terminal is put back" {
  // If the q were lost, the program would rightly keep running.
  run_as_written()
  Stdin.after(1s, "\r65\r")
  Stdin.after(2s, "qy")
  expect main() == 0 and Terminal.mode is :normal
  expect Stdout.out.contains("32 1/2")
}

test "Ctrl-C quits at once, even at the question, and isn't a success" {
  run_as_written()
  Stdin.after(1s, each("", "\r65\r", "\r65\rr", "\r65\rq") + ctrl_c)
  expect main() == 130
}

test "the terminal is put back after SIGTERM" {
  run_as_written()  // If the signal were lost, the program would rightly keep running.
  Signals.after(1s, :term)
  _ = main()
  expect Terminal.mode is :normal and Signals.exit_signal == :term
}

test "with no terminal, the program says why it can't start" {
  Terminal.attached = false
  expect main() == 1 and Log.lines.any(line => line.contains("can't use the terminal"))
}

test "--help prints the usage, and the terminal isn't taken over" {
  Env.arguments = ["--help"]
  tasks.each_index(1, _ => { _ = main() })  // It quits without returning, which ends only the task.
  expect tasks.Exit.quit.calls.map(call => call.args.code) == [0]
  expect Stdout.out.starts_with("usage: lift-the-gold") and not Terminal.has_set_mode
}

test "an operand is refused on standard error, and the terminal isn't taken over" {
  Env.arguments = ["x"]
  expect main() == 2 and Log.lines.any(line => line.contains("it doesn't take any operands"))
  expect Stdout.out.is_empty() and not Terminal.has_set_mode
}

test "a line feed is Enter, unless it comes straight after a carriage return" {
  run_as_written()
  screen = run_main_on(["\n", "65", each("\n", "\r\n")])
  expect screen.starts_with("The Rowing Boat") and screen.contains("Turn 2, par 2")
  expect screen.contains("A  30 kg    5 m")
}

test "a line feed in a marked paste takes no turn" {
  run_as_written()
  screen = run_main_on(["\n", pasted("65\n")])
  expect screen.contains("Turn 1, par 2") and screen.contains("▸  +65")
}

test "a game is the same however its Enters are sent, and however its input is split" (seed: u64) {
  run_as_written()
  enters: List<Text> = ["\n", "\n", "\n", "\r", "\r", on_keypad("\r"), with_alt("\r")]
  others: List<Text> = ["6", on_keypad("5"), down, "r", "w", "a", "y", "?", click(11), wheel_up(18)]
  pastes: List<Text> = [pasted("4\r"), pasted("\n\n")]

  // `meant` has a carriage return for each Enter, and no line feed outside a paste.
  var rng = random.new(seed), sent = "", meant = ""
  for _ in 0..rng.below(20) {
    keys = if rng.below(2) == 0 { enters } else { others + pastes }
    key = keys[rng.below(keys.size)]
    meant.add(if key != "\n" { key } else if sent.ends_with("\r") { "" } else { "\r" })
    sent.add(key)
  }

  pieces = sent.bytes.chunks(1 + rng.below(8)).map(piece => piece.utf8_lossy())
  expect (sent, run_main_on(pieces)) == (sent, run_main_on([meant]))
}

test "Enter can open or close a question, and the line feed after it does nothing" {
  run_as_written()
  before = each("\r65\rw{down}", "\r65\r-15r")
  expect run_main_on([before, "\r", "\n"]) == run_main_on([before, "\r"])
}
