import sim

fn after(wreck: Size, commands: [Command]) -> Attempt {
  var attempt = Attempt.new(wrecks.all[wreck])
  for command in commands { attempt.apply(command) }
  attempt
}

test "confirming goes through the bags, and takes the turn after the last" {
  halfway = after(1, [:digit(4), :digit(5), :confirm, :digit(9)])
  expect halfway.selected == 1 and halfway.orders() == [45, 9] and halfway.dive.log.is_empty()

  done = after(1, [:digit(4), :digit(5), :confirm, :digit(9), :confirm])
  expect done.dive.loads.map(each => each.air) == [45, 9]
  expect done.selected == 0 and done.orders() == [0, 0]
}

test "the sign can be typed before or after the number" {
  expect after(0, [:vent, :digit(7)]).orders() == [-7]
  expect after(0, [:digit(7), :vent]).orders() == [-7]
  expect after(0, [:vent, :digit(7), :add]).orders() == [7]
}

test "the selection wraps around, and skips a chest that's out of the water" {
  expect after(2, [:previous_bag]).selected == 2
  expect after(1, [:digit(9), :digit(9), :confirm, :confirm]).selected == 1
  expect after(1, [:digit(9), :digit(9), :confirm, :confirm, :next_bag]).selected == 1
}

test "refused orders are explained, and stay to be corrected" {
  greedy = after(0, [:digit(1), :digit(0), :digit(1), :confirm])
  expect greedy.notice == "That takes 101 L, and the tank has only 100 L."
  expect greedy.orders() == [101] and greedy.dive.log.is_empty()

  empty = after(1, [:vent, :digit(1), :confirm, :confirm])
  expect empty.notice == "Bag A has only 0 L to vent." and empty.selected == 0
}

test "a sign by itself is only refused when the turn is asked for, and is then selected" {
  sign: Command = each(:vent, :add)
  expect after(1, [sign]).notice == ""

  refused = after(1, [sign, :confirm, :digit(9), :confirm])
  expect refused.notice == "Bag A has a sign but no litres. Type them, or use Backspace."
  expect refused.selected == 0 and refused.dive.log.is_empty()
  expect after(1, [sign, :confirm, :confirm, :backspace, :confirm, :confirm]).dive.log.size == 1
}

test "no commands select a chest that's out of the water" (commands: List<Command>) {
  var attempt = Attempt.new(wrecks.all[Sim.below(wrecks.all.size)])
  for command in commands {
    attempt.apply(command)
    expect attempt.dive.is_over() or attempt.dive.loads[attempt.selected].fate is :in_water
  }
}

test "the slate foretells exactly the turn that's then taken" (commands: List<Command>) {
  var attempt = after(Sim.below(wrecks.all.size), commands)
  if attempt.dive.is_over() { return }

  turns = attempt.dive.log.size
  forecast: List<Move>? = some(attempt.forecast()) catch _ { none }
  while attempt.selected != attempt.bags().last() { attempt.apply(:next_bag) }
  attempt.apply(:confirm)
  expect attempt.dive.log.get(turns) == forecast
}
