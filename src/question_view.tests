import random
import ./game { Game, question_on, screen_after }
import ./helpers { random_turns }
import ./keystrokes {
  all_keys, backspace, click, ctrl_c, down, escape, home, page_up, pasted, to_row, up, wheel_down,
}
import ./wrecks

// Nothing begun, a cleared wreck, a spill, a spill with a chest still down, and the warning.
const nothing_to_lose: List<Text> = [
  "\r",
  "\r 6{backspace}",
  "\r65\r-15\r",
  "\r65\r\r",
  "{down}\r99\r\r5",
  "\r50\r-50\r5",
]

const about_three_stars = "Your 3 stars would go. Press y for yes, or any other key for no."

test "r asks before it restarts a dive, and only a typed y means yes" {
  var game = Game.new_at(0)
  before = game.press("65\r-15")
  for no in [Text("\r"), pasted("y")] {
    expect game.press("r").contains("Turn 2, par 2") and game.is_asking()
    expect game.press(no) == before
  }

  expect game.press("ry") == screen_after("")
}

test "a dive waits while the chart is open, unless another wreck is chosen with a yes" {
  expect screen_after("65\rw\r").contains("Turn 2, par 2")
  expect screen_after("65\rw{down}\ry").contains("Turn 1, par 3")
  expect screen_after("65\rry").contains("tank 100 L")
}

test "another number or wreck asks first, and the same one goes back to the dive" {
  var game = Game.new()
  dive = game.press("{to_row(:shallows)}\r\r")
  expect dive.contains("Turn 2, par")
  expect game.press("w65\r").contains("You would lose 1 turn at Shallows 1.")
  expect game.press("n{backspace}{backspace}1\r") == dive
  _ = game.press("w{up}\r")
  expect game.is_asking() and game.press("y") == screen_after("w{down.repeat(7)}\r")
}

test "q asks while a dive is kept behind the chart or the rules" {
  var game = Game.new_at(0)
  (away, back) = each(("w", "\r"), ("?", "?"))
  _ = game.press("65\r{away}q")
  expect not game.session.has_quit() and game.is_asking()
  expect game.press("n{back}").contains("Turn 2, par 2") and not game.session.has_quit()
  _ = game.press("qy")
  expect game.session.has_quit()
}

test "q alone ends a new game" {
  var game = Game.new()
  _ = game.press("q")
  expect game.session.has_quit()
}

test "r doesn't ask when there's no dive to lose, and q then asks only about stars" {
  var restarted = Game.new(), quit = Game.new()
  keys = nothing_to_lose[each(0..nothing_to_lose.size)]
  expect restarted.press("{keys}r").contains("Turn 1, par") and not restarted.is_asking()
  expect restarted.app.attempt == Game.new_at(restarted.app.chart.highlighted).app.attempt
  has_stars = quit.press(keys).contains("★")
  _ = quit.press(each("q", "wq", "?q"))
  expect quit.session.has_quit() == not has_stars
}

test "a stray q after a clear asks about the stars, on each screen" {
  var game = Game.new_at(0)
  _ = game.press("65\r-15\r")
  for away in ["", "w", "?"] {
    before = game.press(away)
    expect question_on(game.press("q")) == about_three_stars
    expect game.press("n") == before and not game.session.has_quit()
  }

  _ = game.press("qy")
  expect game.session.has_quit()
}

test "a stray q after a spill asks only if there are stars from before" {
  var starless = Game.new_at(0), game = Game.new_at(0)
  _ = starless.press("85\rq")
  expect starless.session.has_quit()

  expect game.press("65\r-15\rr") == screen_after("")
  expect question_on(game.press("85\rq")) == about_three_stars
}

test "the question says what would be lost" {
  (keys, loss) = each(
    ("6r", "You would lose what you've typed at The Rowing Boat. Press y"),
    ("65\r-w{down}\r", "You would lose 1 turn and what you've typed at The Rowing Boat. Press y"),
    ("65\rq", "You would lose 1 turn at The Rowing Boat. Press y"),
    ("65\r-15\rw\r\r\r\r\r4r", "2 turns and what you've typed at The Herring Smack. Press y"),
    ("65\r-15\rw\r\r\rw{up}q", "1 turn at The Herring Smack. Your 3 stars would go too. Press y"),
  )
  expect question_on(screen_after(keys)).contains(loss)
}

test "q counts the one star that a clear earns after the answer, with or without a dive to lose" {
  var game = Game.new_at(0)
  _ = game.press("ay{escape}")
  expect question_on(game.press("65\r-15\rq")).starts_with("Your 1 star would go. Press y")
  expect question_on(game.press("nw\r4q")).starts_with(
    "You would lose what you've typed at The Herring Smack. Your 1 star would go too. Press y"
  )
}

test "the mouse can't choose another wreck behind the question" {
  var game = Game.new_at(0)
  before = game.press("65\rw")
  expect game.press("q{click(11)}{wheel_down(11)}n") == before and game.app.chart.highlighted == 0
  _ = game.press(click(11))
  expect game.app.chart.highlighted == 2
}

test "no one key loses a dive, on any screen" {
  set_time_limit(120s)
  before = "\r65\r-15" + each("", "w", "?", "w{down}", "ay")
  for key in all_keys() {
    if key == ctrl_c { continue }
    var game = Game.new()
    _ = game.press(before + key)
    attempt = game.app.attempt
    expect (key, game.session.has_quit()) == (key, false)
    expect (key, attempt.dive.log.is_empty()) == (key, false)
  }
}

test "no one key loses a star, on any screen" {
  set_time_limit(120s)
  var start = Game.new_at(0)
  _ = start.press("65\r-15\r" + each("", "w", "?", "ay"))
  for key in all_keys() {
    if key == ctrl_c { continue }
    var game = Game { ..Game.new(), app: start.app }
    _ = game.press(key)
    expect (key, game.session.has_quit(), game.app.total_stars()) == (key, false, 3)
  }
}

test "every key but y means no, and does nothing else" {
  set_time_limit(120s)

  // The first has a refusal on the screen, and its log is scrolled back.
  (before, shortcut) = each(
    ("\r\r\r\r\r\r\r500\r{page_up}", "r"),
    ("\r65\rs-15", "q"),
    ("\r65\rw{down}", "q"),
    ("\r6?", "q"),
    ("\r\r\r\r\r\r\r500\r{page_up}", "a"),
    ("\r6ay", "q"),
    ("\r65\r-15\r", "q"),
    ("\r65\rd", "r"),
    ("\r65\rw{to_row(:deeps)}41", "\r"),
  )
  var game = Game.new()
  screen = game.press(before)
  app = copy game.app
  for key in all_keys() {
    if key == "y" or key == ctrl_c { continue }
    _ = game.press(shortcut)
    if shortcut == "\r" and key == "\n" {
      // That's one Enter, so it takes another line feed to reply.
      _ = game.press(key)
      expect game.is_asking()
    }

    expect (key, game.press(key)) == (key, screen)
    expect game.app == app and not game.session.has_quit()
  }
}

test "r, q and another wreck wait for a yes exactly when they'd lose something" (seed: u64) {
  wreck = each(0..wrecks.all.size)
  var rng = random.new(seed +% u64(wreck)), game = Game.new_at(wreck)

  // A careless dive is soon lost, so half of these follow the wreck's answer.
  whole = if rng.below(2) == 0 {
    wrecks.all[wreck].answer
  } else {
    random_turns(wrecks.all[wreck].start_dive(), seed)
  }

  turns = whole.first_items(rng.below(min(whole.size, 6) + 1))
  screen = game.play(turns)

  // What's at stake is read from the screen, as the player would.
  has_ended =
    ["All the gold is aboard", "spilled", "can no longer lift"].any(words => screen.contains(words))
  is_lost = has_ended and not screen.contains("All the gold is aboard")
  expect screen.contains("a for the answer.") == is_lost

  typed = ["", " ", "0", "-", "x", "7\t"][rng.below(6)]
  is_at_stake = not has_ended and not (turns.is_empty() and typed.is_blank())

  ways: List<(Text, Text)> = [
    ("", "r"),
    ("", "q"),
    ("w", "q"),
    ("?", "q"),
    ("w?", "q"),
    ("w{to_row(:deeps)}", "\r"),
  ]
  (away, shortcut) = ways[rng.below(ways.size)]
  _ = game.press("{typed}{away}")
  before = copy game.app.attempt
  _ = game.press(shortcut)
  should_ask = is_at_stake or (shortcut == "q" and screen.contains("★"))
  expect game.is_asking() == should_ask
  if should_ask {
    expect game.app.attempt == before and not game.session.has_quit()
    _ = game.press("y")
  }

  expect game.session.has_quit() == (shortcut == "q")
  if shortcut == "r" { expect game.app.attempt == Game.new_at(wreck).app.attempt }
  if shortcut == "\r" {
    expect game.press("").contains("Turn 1, par")
      and game.app.attempt.wreck.name != wrecks.all[wreck].name
  }
}

test "q asks just when there's a star or a dive to lose, and says which" (seed: u64) {
  var rng = random.new(seed), game = Game.new(), stars = 0

  // Each of these dives is at another wreck, and is cleared for the stars that it shows.
  for row in rng.sample(List.filled_by(12, at => at), rng.below(3)) {
    _ = game.press("{home}{down.repeat(row)}\r")
    for keys in [[""][..], ["ss"], ["ay", escape]][rng.below(3)] { _ = game.press(keys) }
    stars += game.play(copy game.app.attempt.wreck.answer).count("★")
    _ = game.press("w")
  }

  // The last dive is left, not begun, typed in, under way, spilled or past lifting.
  dives: List<(Text, Text)> = [
    ("", ""),
    ("{home}\r", ""),
    ("{home}\r6", "what you've typed"),
    ("{home}\r65\r", "1 turn"),
    ("{home}\r85\r", ""),
    ("{home}\r50\r-50\r5", ""),
  ]
  (dive, loss) = dives[rng.below(dives.size)]
  away = if dive.is_empty() { ["", "?"][..] } else { ["", "?", "w", "w?", "ay", "ay?"] }
  before = game.press(dive + away[rng.below(away.size)])
  app = copy game.app

  question = question_on(game.press("q"))
  expect game.session.has_quit() == (stars == 0 and loss.is_empty())
  if game.session.has_quit() { return }

  expect question.contains("Your {stars} star") == (stars > 0)
  expect question.contains("You would lose {loss}") == not loss.is_empty()
  expect question.contains("The Rowing Boat") == not loss.is_empty()
  expect game.press("n") == before and game.app == app
  _ = game.press("qy")
  expect game.session.has_quit()
}
