// Reads the answer to each of the 3,996 wrecks from the built program's screen, and types it in.
//
//     stet build && PROGRAM=tmp/main stet run slow/every_answer.stet
import /test/player { Player }

// A bag's row has its letter and then its order.
fn orders_on(screen: Str) -> List<Text> {
  screen.lines().filter_map(row => {
    [bag, order, ..] = row.words().list() else return none
    if bag.size == 1 and order.to_int() is not none { "{order}\r" } else { none }
  })
}

fn main() {
  var player = Player.start(rows: 60)  // tall enough for any answer
  player.press("\x1b[B".repeat(7), "")
  for ground in ["Shallows", "Deeps", "Tangles", "Tows"] {
    player.press("\x1b[B", "")
    for number in 1..=999 {
      player.press("\ray", "The answer to {ground} {number}.")
      player.press("", "L left in the tank.")
      answer = player.text()
      par = answer.count("= spare")

      // This way of sending Escape can't be mistaken for Alt.
      player.press("\x1b[27u{orders_on(answer).join("")}", "★☆☆  All the gold is aboard")
      player.press("", "Turn {par}, par {par}")
      player.press("w", "in open water")
    }
  }

  player.press("", "0 of 24 stars, and 3996 in open water")
  player.quit()
}
