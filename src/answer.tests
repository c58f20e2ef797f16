import ./attempt { Attempt }
import ./grounds { Ground }
import ./helpers { orders_in }
import ./wrecks

// Reads the orders from the answer's text, and types them a key at a time.
fn expect_answer_to_clear(wreck: Wreck, notation: Notation) {
  shown = lines(wreck, notation).map(line => line.text)
  var attempt = Attempt.new(wreck)
  for order in orders_in(shown) {
    expect not attempt.dive.is_over()
    for key in order.chars {
      attempt.apply(match key {
        '+' => :add
        '-' => :vent
        else => :digit(key.to_digit(10) else panic("{key} isn't part of an order"))
      })
    }

    attempt.apply(:confirm)
  }

  dive = attempt.dive
  expect dive.is_cleared() and dive.log.size == wreck.par()

  var logged = List<Text>()
  for at, moves in dive.log {
    logged.append(log.lines("Turn {at + 1}", moves, notation).map(line => line.text))
  }

  expect shown[1..shown.size - 1] == logged
  expect shown[0].contains(" {dive.tank} L in the tank")
  expect shown[shown.size - 1].contains(" {dive.log.size} turns, with {dive.stored} L left")
}

test "each of the eight wrecks is cleared in par by typing its answer, with the same sums" {
  expect_answer_to_clear(wrecks.all[each(0..8)], each(Notation.all))
}

test "every wreck in open water is cleared in par by typing its answer, with the same sums" {
  set_time_limit(120s)
  ground = each(Ground.all)
  for number in 1..=999 {
    expect_answer_to_clear(grounds.wreck(ground, number), :fractions)
  }
}
