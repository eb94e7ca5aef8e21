import ./magic { PlayerCount }
import ./testing/positions { accepted_moves, lookalike, random_positions }

// Plays a game with a hard computer in one seat and easy ones in the rest, and returns the hard
// one's share of the win.
fn hard_share(players: PlayerCount, hard_seat: Int, edit rng: random.Rng) -> F64 {
  var game = Game(players, rng.next())
  while not game.is_over() {
    seat = game.current_seat()
    _ = game.play(seat, choose(if seat == hard_seat { :hard } else { :easy }, game, rng.next()))
  }

  winners = List.filled_by(players, seat => seat).filter(seat => game.fortunes.is_leader(seat))
  if winners.has(hard_seat) { 1.0 / F64(winners.size) } else { 0.0 }
}

// The hard computer's wins in 1,000 games, in which it has each seat equally often.
fn hard_wins(players: PlayerCount, seed: Int) -> F64 {
  var rng = random.new(seed)
  List.filled_by(1000, i => hard_share(players, i % players, edit rng)).sum()
}

test "hard wins at least 70% of 1,000 games against one easy computer" {
  set_time_limit(120s)
  expect hard_wins(2, 0) >= 700.0
}

test "hard wins at least 35% of 1,000 games against three easy computers" {
  set_time_limit(120s)
  expect hard_wins(4, 0) >= 350.0
}

test "a computer's move is one that a person could make, whatever is hidden from it" (
  players: PlayerCount,
  seed: u32,
) {
  set_time_limit(120s)
  var rng = random.new(seed)
  for game in rng.sample(random_positions(players, edit rng), 3) {
    twin = lookalike(game, game.current_seat(), edit rng)
    for level in Level.all {
      move = choose(level, game, seed)
      expect accepted_moves(game).has(move) and choose(level, twin, seed) == move
    }
  }
}
