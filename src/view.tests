// Whole games, across the screens. Each screen's own tests are beside its module.
import ./game { Game }
import ./keystrokes { backspace, escape }
import ./wrecks

test "every wreck can be cleared from the keyboard, for all the stars" {
  var game = Game.new()
  for wreck in wrecks.all {
    expect game.press("\r").contains(wreck.name)
    expect game.play(wreck.answer).contains("All the gold is aboard")
    _ = game.press("w")
  }

  expect game.press("").contains("24 of 24 stars")
}

test "Escape leaves a dive for the list, and Enter goes back to it, or on once it's cleared" {
  var game = Game.new_at(0)
  expect game.press("65\r-1{escape}").contains("0 of 24 stars") and not game.is_asking()
  back = game.press("\r")
  expect back.contains("Turn 2, par 2") and back.contains("▸   -1")
  expect game.press("5\r").contains("★★★  All the gold")
  _ = game.press(escape)
  expect game.press("\r").starts_with("The Herring Smack")
}

test "a slow dive earns less, and a worse dive doesn't take a star away" {
  var game = Game.new_at(0)
  expect game.press("\r65\r-15\r").contains("★★☆  All the gold")
  expect game.press("r99\r").contains("Some of the gold is lost")
  expect game.press("w").contains("2 of 24 stars")
}

test "a screen of any size can be drawn" (columns: u8, rows: u8) {
  var game = Game.new((Int(columns), Int(rows)))
  _ = game.press("")
  for keys in ["\r65\r", "d", "s", "a", "y", "?", "q"] { _ = game.press(keys) }
}

test "no keys or clicks upset the game" (choices: List<u8>) {
  var game = Game.new()
  _ = game.press("")
  for choice in choices.first_items(60) {
    events = game.session.active_events().filter(event => event is not :key(:char('q'), _))
    if choice < 128 {
      game.session.send_event(events[choice % events.size])
    } else {
      game.session.send_keys(["1", "5", "90", "-", " ", "\r", "\t", backspace, "y"][choice % 9])
    }

    expect game.press("").contains("quit") or game.is_asking()
  }
}
