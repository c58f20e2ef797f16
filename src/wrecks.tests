test "each wreck is cleared by its answer, with its own tank, in exactly its par" {
  wreck = all[each(0..all.size)]
  var dive = wreck.start_dive()
  for orders in wreck.answer {
    expect not dive.is_over() and dive.stranded() is none
    dive.take_turn(orders)
  }

  expect dive.is_cleared()
}

// The air that would just balance every chest by its own bag, in tenths of a litre.
fn untowed_need(wreck: Wreck) -> Int {
  wreck.chests.sum(chest => chest.weight * (10 + chest.seabed))
}

test "the wrecks whose tips call for towing can't be cleared without it" {
  expect untowed_need(all[4]) == 1800 and all[4].tank < 180
  expect untowed_need(all[6]) > 10 * all[6].tank
  expect untowed_need(all[7]) == 10 * (all[7].tank + 50)
}
