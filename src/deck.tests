import ./sheet { words_on }

fn dealt_faces(players: PlayerCount, seed: Int) -> List<(Target, Effect)> {
  var rng = random.new(seed)
  deal(players, edit rng).flat_map(words_on)
}

test "every deal has the whole deck" (players: PlayerCount, seed: u32) {
  faces = dealt_faces(players, seed)
  expect Target.all.map(target => faces.count(face => face.0 == target)) == [6, 6, 3, 3, 3, 3]
  expect Effect.all.map(effect => faces.count(face => face.1 == effect)) == [9, 2, 3, 3, 3, 3, 1]
}

// Otherwise a player could tell something of a page from where it is, or from the page beside it.
test "any face can have any target with any effect" {
  var seen = Set<(Int, Target, Effect)>()
  for seed in 0..3000 {
    for place, (target, effect) in dealt_faces(2, seed) { seen.add((place, target, effect)) }
  }

  expect seen.size == 24 * Target.all.size * Effect.all.size
}
