// A treasury in which each seat holds the listed treasures. The top of its hoard is the last of the
// rest, in the table's order.
pub fn holding(hands: [List<Treasure>]) -> Treasury {
  var holders = Map<Treasure, Seat>()
  for seat, hand in hands {
    for treasure in hand { holders[treasure] = seat }
  }

  Treasury { hoard: Treasure.all.filter(treasure => not holders.has(treasure)), holders }
}

// The same treasury, but with these treasures moved to the top of its hoard, the topmost first.
pub fn with_top(treasury: Treasury, top: [Treasure]) -> Treasury {
  rest = treasury.hoard.filter(treasure => not top.has(treasure))
  Treasury { ..treasury, hoard: rest + top.reversed() }
}

// The same treasury, but with the hoard shuffled below its top three.
pub fn reburied(take treasury: Treasury, edit rng: random.Rng) -> Treasury {
  buried = max(treasury.hoard.size - 3, 0)
  rng.shuffle(edit treasury.hoard[..buried])
  treasury
}

expect holding([[]]).score(0) == 0
expect holding([[:thimble, :egg], [:moth]]).score(0) == 6
expect holding([[:thimble, :moth, :ladder]]).score(0) == 8
expect holding([[:thimble, :moth, :ladder, :mirror, :comb, :key]]).score(0) == 20

test "each charm has the treasures that are named for it, worth 1, 2, 3 and 5" {
  charm = each(Charm.all)
  treasures = Treasure.all.filter(treasure => treasure.charm == charm)
  expect treasures.map(treasure => Int(treasure.worth)) == [1, 2, 3, 5]
  expect treasures.all(treasure => treasure.title.lower_ascii().starts_with("{charm.name} "))
}

test "a treasure that's put back is the next to be awarded" {
  var treasury = holding([[:moth], []])
  treasury.put_back(:moth)
  expect treasury.award(1) == :moth
  expect treasury.award(1) == :crown
  expect treasury.held_by(0) == [] and treasury.held_by(1) == [:moth, :crown]
}

test "the hoard gives out each treasure once" (seed: u32) {
  var rng = random.new(seed)
  var treasury = Treasury(edit rng)
  for _ in 0..16 { expect treasury.award(0) is not none }
  expect treasury.award(0) is none
  expect treasury.held_by(0).size == 16
}

test "any treasure can be anywhere in a new hoard" {
  var seen = Set<(Int, Treasure)>()
  for seed in 0..300 {
    var rng = random.new(seed)
    for place, treasure in Treasury(edit rng).hoard { seen.add((place, treasure)) }
  }

  expect seen.size == 16 * 16
}
