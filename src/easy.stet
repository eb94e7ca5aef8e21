// The easy computer, which takes the best sure thing, and otherwise moves at random.
import random
import ./game { Game, Move, could_be_typed }
import ./magic { lead_of }
import ./sure_cast { sure_cast }

// The rise is 0 for anything but a sure cast.
data Rated { move: Move, rise: Int }

pub fn choose(game: Game, edit rng: random.Rng) -> Move {
  claim could_be_typed(game, result)

  rated = game.possible_moves().map(move => Rated { move, rise: sure_rise(game, move) else 0 })

  // The first of equal ones is at the lowest opening.
  best = rated.max_by(each => each.rise) else panic("a refold is possible")
  if best.rise > 0 { return best.move }

  harmless = rated.filter(each => each.rise >= 0)
  (rng.choice(harmless) else panic("a refold is harmless")).move
}

// How much the move would raise the mover's lead, if it's a sure cast.
fn sure_rise(game: Game, move: Move) -> Int? {
  :cast(number) = move else return none
  after = try sure_cast(game, number)
  seat = game.current_seat()
  lead_of(after.scores, seat) - game.fortunes.lead(seat)
}
