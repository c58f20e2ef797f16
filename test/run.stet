// Types into the built program, and checks what it draws.
//
// This is for what only the built program can show: that it works on a real terminal, and that it
// copes with the longest dive and a huge paste. Test whole screens with src/game.tests.
import ./player { Player }

fn main() {
  var player = Player.start(rows: 24)
  player.press("\r65\r-15litr", "Restart this dive?")
  player.press("es", "-15lit")
  player.press("\x7f\x7f\x7f\r", "★★★  All the gold is aboard")
  player.press("d", "+2.5  10→5 m")

  // The keypad in application mode, with its Enter as tmux sends it.
  player.press("r", "Turn 1, par 2")
  player.press("\x1bOv\x1bOu\n", "Turn 2, par 2")
  player.press("\x1bOm\x1bOq\x1bOu\r\n", "★★★  All the gold is aboard")

  // The longest turn number that the log has room for.
  player.press("r", "Turn 1, par 2")
  for batch in 1..=11 {
    player.press("\n".repeat(909), "Turn {909 * batch + 1}, par 2")
  }

  player.press("", "Turn 9999 order  air ÷ bar   = lift - weight        + tug      = spare")
  player.press("", "  A           0    0     2        0       30            0          -30  rests")
  player.press("ry", "Turn 1, par 2")

  // At the last row, a paste of a million digits is refused, and leaves the number as it was.
  player.press("w\x1b[F999\x1b[C", "Tows 999")
  player.press("\x1b[200~{"1".repeat(1_000_000)}\x1b[201~\r", "The wrecks are numbered 1 to 999.")
  player.press("\x1b[A\x1b[B\ray", "The answer to Tows 999.")
  player.press("d", "d decimals")
  player.quit()
}
