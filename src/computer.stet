// Computer players.
import random
import ./easy
import ./game { Game, Move, could_be_typed }
import ./hard

pub type Level = easy | hard

// The move that a computer makes for the seat whose turn it is. Its strategy gets only what that
// seat knows. The seed mustn't come from the game's own generator, which decides the frights.
pub fn choose(level: Level, game: Game, seed: u64) -> Move uses nothing {
  // **Fair moves.** A computer makes only moves that a person could, so it never passes.
  claim could_be_typed(game, result)
  claim if level is :hard {
    hard.throws_nothing_away(game.masked(game.current_seat()), result)
  }

  known = game.masked(game.current_seat())
  var rng = random.new(seed)
  match level {
    :easy => easy.choose(known, edit rng)
    :hard => hard.choose(known, edit rng)
  }
}
