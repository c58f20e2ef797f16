import ./helpers { bar_at, letters, random_turns }
import ./load { Order }
import ./wrecks

// The picture of a wreck after some turns, at the smallest size.
fn picture(wreck: Size, turns: [List<Order>]) -> List<Text> {
  var dive = wrecks.all[wreck].start_dive(), frame = Frame.new((min_width, min_height))
  for orders in turns { dive.take_turn(orders) }
  draw(edit frame, replay.figures(dive, replay.last_frame))
  frame.text().lines().map(line => Text(line))
}

fn row_with(picture: [Text], text: Str) -> Text {
  picture.first_where(row => row.contains(text)) else panic("{text} isn't in the picture")
}

test "each chest is drawn beside the mark for its depth" {
  wreck = each(0..wrecks.all.size)
  for at, chest in wrecks.all[wreck].chests {
    expect row_with(picture(wreck, []), "[{letter(at)}]").trim().starts_with("{chest.seabed} m")
  }
}

test "a chest stays beside the mark for its depth and pressure as it moves" (seed: u64) {
  var dive = wrecks.all[each(0..wrecks.all.size)].start_dive()
  rows = each(12, 20)
  for orders in random_turns(dive, seed) {
    dive.take_turn(orders)
    var frame = Frame.new((min_width, rows))
    draw(edit frame, replay.figures(dive, replay.last_frame))
    drawn = frame.text().lines().map(line => Text(line))
    for at, load in dive.loads {
      chest = "[{letters[at]}]"
      match load.fate {
        :landed => expect drawn[0].contains(chest)
        :spilled => expect not frame.text().contains(chest)
        :in_water =>
          expect row_with(drawn, chest).trim().starts_with("{load.depth} m ÷{bar_at(load.depth)} ")
      }
    }
  }
}

test "a bag that's left alone swells as it rises" {
  expect row_with(picture(0, [[60]]), "▟█▙") != "" and row_with(picture(0, [[65]]), "▟███▙") != ""
}

test "a landed chest is on deck, and a spilled one leaves coins on the seabed" {
  expect picture(0, [[65], [-15]])[0].contains("[A]")
  expect row_with(picture(0, [[65], [0]]), "$").starts_with("10 m")
}

test "a chain is solid when it's taut, and dotted when it's slack" {
  expect row_with(picture(4, []), "[A]").contains("]──")
  expect row_with(picture(4, [[0, 125]]), "[A]").contains("]┄┄")
}

test "the picture grows by a row for each step at a time" {
  expect [0, 12, 19, 20, 27, 28].map(rows => height_within(rows)) == [12, 12, 12, 20, 20, 28]
}
