import ./game { Game, gauges_on, screen_after }
import ./helpers { bar_at, letters, random_turns, single_spaced }
import ./keystrokes { down }
import ./load { Order }
import ./wrecks

// The rows for the bags and the chains. `fields` has what each bag's order should look like.
fn expected_gauges(dive: Dive, fields: [Text]) -> List<Text> {
  var rows: List<Text> = ["weight depth bar air order"]
  for at, load in dive.loads {
    state: Text = match load.fate {
      :landed => "aboard"
      :spilled => "spilled"
      :in_water => "{load.depth} m {bar_at(load.depth)} {load.air} L {fields[at]}"
    }

    rows.push(single_spaced("{letters[at]} {load.chest.weight} kg {state}"))
  }

  for at, load in dive.loads {
    length = load.chest.chain else continue
    depths = [load.depth, dive.loads[at + 1].depth].sorted()
    if depths[0] == 0 { continue }
    slack = depths[0] + length - depths[1]
    state: Text = if slack > 0 { "{slack} m slack" } else { "taut" }
    rows.push("{letters[at]}-{letters[at + 1]} chain {length} m, {state}")
  }

  rows
}

fn expect_gauges(screen: Str, dive: Dive, fields: [Text]) {
  (shown, expected) = (gauges_on(screen), expected_gauges(dive, fields))
  expect shown[..shown.size - 4] == expected

  (bar, totals) = (shown[expected.size], shown[expected.size + 1])
  bagged = dive.loads.sum(load => load.air)
  expect totals == "tank {dive.stored} L bags {bagged} vented {dive.vented}"
  for (cell, litres) in [("█", Int(dive.stored)), ("▒", bagged), ("·", Int(dive.vented))] {
    expect (bar.count(cell) * dive.tank - 35 * litres).abs() < dive.tank  // within one cell
  }
}

// Types the turns, and checks the screen against a dive that's given the same orders directly.
fn play_and_compare(wreck: Size, turns: [List<Order>]) {
  var game = Game.new_at(wreck), dive = wrecks.all[wreck].start_dive(), screen = game.press("")
  for orders in turns {
    var fields = List.filled(orders.size, Text())
    for at, order in orders {
      if dive.loads[at].depth == 0 { continue }
      typed: Text = if order > 0 { "+{order}" } else if order < 0 { "{order}" } else { "" }
      fields[at] = "▸ {typed}"
      expect_gauges(game.press(typed.trim_prefix("+")), dive, fields)
      fields[at] = typed
      screen = game.press("\r")
    }

    dive.take_turn(orders)
    expect game.app.attempt.dive.log == dive.log
  }

  var cursor = List.filled(dive.loads.size, Text())
  if dive.loads.find_where(load => load.depth > 0) is some(first) { cursor[first] = "▸" }
  expect_gauges(screen, dive, cursor)
}

test "a dive shows everything that the lift depends on, and where the air is" {
  screen = screen_after("65\r-1")
  expect screen.contains("A  30 kg    5 m  1½   65 L ▸   -1")
  expect screen.contains("tank 35 L  bags 65  vented 0")
  expect screen.contains("Turn 2, par 2")
}

test "the gauges show every bag, chain and litre, all through each wreck's answer" {
  wreck = each(0..wrecks.all.size)
  play_and_compare(wreck, wrecks.all[wreck].answer)
}

test "the gauges are right all through a careless dive" (seed: u64) {
  wreck = each(0..wrecks.all.size)
  play_and_compare(wreck, random_turns(wrecks.all[wreck].start_dive(), seed))
}

test "a chain's slack is the same whichever of its chests is the upper one" {
  expect screen_after("w{down.repeat(4)}\r").contains("A-B chain 10 m, taut")
  expect screen_after("w{down.repeat(7)}\r").contains("C-D chain 10 m, 5 m slack")
  expect screen_after("w{down.repeat(6)}\r\t145\t200\r\r\r\r").contains("B-C chain 10 m, taut")
}
