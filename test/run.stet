// Types into the built program, and checks what it draws.
//
// Keep this to starting, a key or two and quitting. Test whole screens with a ui.Session.
import ./player { Player }

fn main() {
  var player = Player.start(rows: 24)
  player.press("\r65\r-15litr", "Restart this dive?")
  player.press("es", "-15lit")
  player.press("\x7f\x7f\x7f\r", "★★★  All the gold is aboard")
  player.press("d", "+2.5  10→5 m")

  // At the last row, a paste of a million digits is refused, and leaves the number as it was.
  player.press("w\x1b[F999\x1b[C", "Tows 999")
  player.press("\x1b[200~{"1".repeat(1_000_000)}\x1b[201~\r", "The wrecks are numbered 1 to 999.")
  player.press("\x1b[A\x1b[B\ray", "The answer to Tows 999.")
  player.press("d", "d decimals")
  player.quit()
}
