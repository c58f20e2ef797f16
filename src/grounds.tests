import ./helpers { largest_tank, least_draws }

// The table of grounds in README.md, written out so that a test doesn't share a slip with the code.
data Limits { chests: (Int, Int), ledges: (Int, Int), par: (Int, Int), chains: (Int, Int) }

fn limits(ground: Ground) -> Limits {
  match ground {
    :shallows => Limits { chests: (1, 2), ledges: (10, 20), par: (2, 4), chains: (0, 0) }
    :deeps => Limits { chests: (3, 4), ledges: (20, 40), par: (3, 6), chains: (0, 0) }
    :tangles => Limits { chests: (2, 4), ledges: (10, 40), par: (3, 7), chains: (1, 2) }
    :tows => Limits { chests: (2, 4), ledges: (10, 40), par: (3, 8), chains: (1, 2) }
  }
}

fn is_within(value: Int, range: (Int, Int)) -> Bool { range.0 <= value <= range.1 }

fn first_wrecks(ground: Ground, count: Size) -> List<Wreck> {
  List.filled_by(count, at => wreck(ground, at + 1))
}

fn chain_count(found: Wreck) -> Int { found.chests.count(chest => chest.chain is not none) }

fn expect_to_suit(ground: Ground, found: Wreck) {
  allowed = limits(ground)
  expect is_within(found.chests.size, allowed.chests) and is_within(found.par(), allowed.par)
  expect is_within(chain_count(found), allowed.chains) and found.tank <= largest_tank
  for at, chest in found.chests {
    expect 20 <= chest.weight <= 120 and is_within(chest.seabed, allowed.ledges)
    expect at == 0 or chest.seabed > found.chests[at - 1].seabed
  }

  var dive = found.start_dive()
  for orders in found.answer {
    expect not dive.is_over() and dive.stranded() is none
    dive.take_turn(orders)
  }

  expect dive.is_cleared() and 5 <= dive.stored <= 40
  if ground is :tangles {
    expect dive.log.any(moves => moves.any(move => move.tug > 0))
  }

  if ground is :tows {
    expect 10 * found.tank < found.chests.sum(chest => chest.weight * (10 + chest.seabed))
  }
}

test "every wreck suits its ground, is cleared by its answer, and is unlike the one before" {
  set_time_limit(120s)
  ground = each(Ground.all)
  found = first_wrecks(ground, 999)
  for at, this in found {
    expect this.name == "{ground.title} {at + 1}"
    expect_to_suit(ground, this)
    if at == 0 { continue }

    (chests, before) = (this.chests, found[at - 1].chests)
    expect chests.map(chest => chest.seabed) != before.map(chest => chest.seabed)
    expect (chests[0].weight - before[0].weight).abs() >= 30
  }
}

test "no two wrecks have the same chests, and within a ground they differ by more than a chain" {
  set_time_limit(120s)
  var whole = Set<List<Chest>>(), unchained = Set<(Ground, List<Chest>)>()
  for ground in Ground.all {
    for found in first_wrecks(ground, 999) {
      whole.add(found.chests)
      unchained.add((ground, found.chests.map(chest => Chest { ..chest, chain: none })))
    }
  }

  expect whole.size == 3996 and unchained.size == 3996
}

// Chests with no chain share nothing but the tank, so each can be searched by itself.
test "where there's no chain, no dive can beat par" {
  set_time_limit(120s)
  var draws = Map<Chest, List<Int?>>()
  for found in wrecks.all + first_wrecks(:shallows, 999) + first_wrecks(:deeps, 999) {
    if chain_count(found) > 0 { continue }
    needs = found.chests.map(chest => {
      draws.get_or_insert_by(chest, () => least_draws(chest, 5))[found.par() - 1]
    })

    expect needs.has(none) or needs.sum(need => need else 0) > found.tank
  }
}

test "a ground's first 50 wrecks vary in their chests, chains, pars and weights" {
  ground = each(Ground.all)
  found = first_wrecks(ground, 50)
  (fewest, most) = limits(ground).chests
  for count in fewest..=most { expect found.any(this => this.chests.size == count) }
  expect found.any(this => chain_count(this) == limits(ground).chains.1)
  expect Set.of(found.map(this => this.par())).size >= 3
  expect Set.of(found.flat_map(this => this.chests.map(chest => chest.weight))).size >= 30
}

test "each ground has a tip of its own" {
  expect Set.of(Ground.all.map(ground => wreck(ground, 1).tip)).size == Ground.all.size
}

fn checksum(ground: Ground) -> Int {
  var sum = 0
  for found in first_wrecks(ground, 999) {
    chests = found.chests.map(chest => (chest.weight, chest.seabed, chest.chain else 0))
    for byte in "{found.tank} {chests} {found.answer}".bytes {
      sum = (sum * 257 + byte) % 1_000_000_007
    }
  }

  sum
}

// Players know wrecks by their numbers, so neither a machine nor a later edit may change one.
test "a ground and a number always give the same wreck" {
  set_time_limit(120s)
  ground = each(Ground.all)
  expect checksum(ground) == [491_068_522, 28_355_856, 77_982_928, 859_923_692][Int(ground)]
}
