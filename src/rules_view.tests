import ./game { Game, screen_after }
import ./helpers { single_spaced }
import ./keystrokes { escape }

test "the rules fit on one screen, and the dive is as it was afterward" {
  rules = screen_after("6?5")
  expect rules.contains("Pressure is 1 bar") and rules.contains("scroll the log")
  expect single_spaced(rules).contains("a dive, or q a star, the game asks, and y means yes.")
  expect rules.contains("wrecks 1 to 999") and rules.contains("until you quit.")
  expect rules.contains("d switches them to decimals")
  expect not rules.contains("┃")  // the scroll bar
  expect screen_after("6?5?") == screen_after("6")
    and screen_after("6?{escape}") == screen_after("6")
}

test "Escape goes back from the rules to the answer, and then to the dive, with nothing changed" {
  var game = Game.new_at(0)
  answer = game.press("6ay")
  rules = game.press("?")
  expect rules.contains("How to lift gold") and game.press("d5") == rules
  expect game.press(escape) == answer and answer.contains("32 1/2")
  expect game.press("rws") == answer
  dive = game.press(escape)
  expect dive.contains("▸   +6") and dive == screen_after("6")
}
