// The easy computer, which takes the best sure thing, and otherwise moves at random.
import random
import ./game { Game, Move, could_be_typed }
import ./treasury { visible_treasures }

pub fn choose(game: Game, edit rng: random.Rng) -> Move {
  claim could_be_typed(game, result)

  moves = game.possible_moves()

  // The first of equal ones is at the lowest opening.
  best = moves.max_by(move => sure_rise(game, move) else 0) else panic("a refold is possible")
  if sure_rise(game, best) is some(rise) and rise > 0 { return best }

  harmless = moves.filter(move => not (sure_rise(game, move) is some(rise) and rise < 0))
  rng.choice(harmless) else panic("a refold is harmless")
}

// How much the move would raise the mover's lead, if it's a sure cast.
fn sure_rise(game: Game, move: Move) -> Int? {
  :cast(number) = move else return none
  seat = game.current_seat()
  spell = try game.book.opening(number).spell_seen_by(seat)
  var after = copy game.fortunes
  hits = after.resolve(spell, seat)
  if hits.count(hit => hit.outcome is :gained(_)) > visible_treasures { return none }
  after.lead(seat) - game.fortunes.lead(seat)
}
