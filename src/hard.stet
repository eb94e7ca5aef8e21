// The hard computer. It takes a sure win and shuns a sure loss, as sure_endings.stet proves. Of the
// moves that this leaves, it makes the one that outlook.stet rates highest.
part sure_endings

import random
import ./game { Game, Move, could_be_typed, max_turns }
import ./outlook { Outlook }
import ./page { Seat }
import ./sure_cast { sure_cast }

type Ending = sole_win | shared_win | loss

pub fn choose(game: Game, edit rng: random.Rng) -> Move {
  claim could_be_typed(game, result) and throws_nothing_away(game, result)

  var outlook = Outlook(game), moves = candidates(game)

  // This settles ties, so that it's harder to read its pages from its moves.
  rng.shuffle(edit moves)
  moves.max_by(move => outlook.rate(game, move)) else panic("a refold is possible")
}

// The moves that are worth rating. Only on the last turn can every one be a sure loss.
fn candidates(game: Game) -> List<Move> {
  claim every move in result {
    could_be_typed(game, move) and throws_nothing_away(game, move)
  }

  moves = game.possible_moves()
  wins = moves.filter(move => sure_ending(game, move) == :sole_win)
  if not wins.is_empty() { return wins }
  hopeful = moves.filter(move => sure_ending(game, move) != :loss)
  spec refold = Move.refold(game.book.sheets[0].letter)
  prove could_be_typed(game, refold) and moves.has(refold)
  prove if game.turns_taken < 35 { sure_ending(game, refold) is none and hopeful.has(refold) }
  if hopeful.is_empty() { moves } else { hopeful }
}

// How the game would end for the mover, if the move would end it and they can tell every score.
fn sure_ending(game: Game, move: Move) -> Ending? {
  seat = game.current_seat()
  is_last_turn = game.turns_taken == max_turns - 1
  :cast(number) = move else {
    return if is_last_turn { ending(game.fortunes.scores(), seat) } else { none }
  }

  after = try sure_cast(game, number)
  if after.empties_hoard or is_last_turn { ending(after.scores, seat) } else { none }
}

fn ending(scores: [Int], seat: Seat) -> Ending {
  require seat < scores.size

  claim (result is :loss) == any rival in 0..scores.size { scores[rival] > scores[seat] }
  claim (result is :sole_win)
    == every rival in 0..scores.size { rival == seat or scores[rival] < scores[seat] }

  if scores.any(score => score > scores[seat]) { return :loss }
  if scores.count(score => score == scores[seat]) > 1 { :shared_win } else { :sole_win }
}
