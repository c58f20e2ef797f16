// A wreck's answer, played from the start and written as the log would.
import ./force { Notation }
import ./log { Line }
import ./wrecks { Wreck }

pub fn lines(wreck: Wreck, notation: Notation) -> List<Line> {
  var dive = wreck.start_dive()
  var lines: List<Line> = [
    Line { text: "It starts with empty bags, and {wreck.tank} L in the tank.", tone: :sums },
  ]
  for at, orders in wreck.answer {
    dive.take_turn(orders) catch _ { panic("a wreck's answer is never refused") }
    lines.append(log.lines("Turn {at + 1}", dive.log[at], notation))
  }

  ending = "That clears the wreck in {wreck.par()} turns, with {dive.stored} L left in the tank."
  lines + [Line { text: ending, tone: :good }]
}
