// Proves that a hard computer doesn't throw a game away. The server never runs this code. Each
// rule makes the computer's move in the real game, and looks at what came of it.
part of hard

import ./computer
import ./forecast { CastForecast }
import ./magic { Fortunes, Hit }
import ./spell_rules as rules

// The move ended the game. If it was a cast, the mover knew both of its pages, and it handed out
// nothing from below the hoard's top three.
spec fn is_sure_ending(before: Game, move: Move, after: Game) -> Bool {
  after.is_over()
    and if move is :cast(number) {
      before.book.has_opening(number)
        and game.may_read(before.book, number, before.current_seat())
        and leaves_buried(before.fortunes, after.fortunes)
    }
}

spec fn leaves_buried(before: Fortunes, after: Fortunes) -> Bool {
  every treasure in before.treasury.hoard {
    after.treasury.holder(treasure) is none or before.treasury.hoard.last_items(3).has(treasure)
  }
}

spec fn is_only_winner(fortunes: Fortunes, seat: Seat) -> Bool {
  every rival in 0..fortunes.players {
    rival == seat or fortunes.treasury.points(rival) < fortunes.treasury.points(seat)
  }
}

spec fn is_sure_win(before: Game, move: Move, after: Game) -> Bool {
  is_sure_ending(before, move, after) and is_only_winner(after.fortunes, before.current_seat())
}

// **Hard takes a sure win.** If any move is a sure ending that it alone would win, so is its own.
pub fn takes_sure_win(game: Game, other: Move, seed: u64) -> ProofOnly<Bool> fails nothing {
  proved require not game.is_over() and could_be_typed(game, other)

  claim result

  chosen = computer.choose(:hard, game, seed)
  if not (masking_hides_no_ending(game, other) and masking_hides_no_ending(game, chosen)) {
    return proof_only(false)
  }

  after_other = played(game, other)
  after_chosen = played(game, chosen)
  proof_only(not is_sure_win(game, other, after_other) or is_sure_win(game, chosen, after_chosen))
}

// **Hard makes no sure loss.** Before turn 36, a sure ending of its own leaves it a winner.
pub fn makes_no_sure_loss(game: Game, seed: u64) -> ProofOnly<Bool> fails nothing {
  proved require not game.is_over() and game.turns_taken < 35

  claim result

  chosen = computer.choose(:hard, game, seed)
  if not masking_hides_no_ending(game, chosen) { return proof_only(false) }
  after = played(game, chosen)
  proof_only(
    not is_sure_ending(game, chosen, after)
      or rules.has_highest_score(after.fortunes, game.current_seat())
  )
}

// ## The proof

// The two rules, as far as `sure_ending` can tell.
pub spec fn throws_nothing_away(game: Game, move: Move) -> Bool {
  (every other: Move {
    if could_be_typed(game, other) and sure_ending(game, other) == :sole_win {
      sure_ending(game, move) == :sole_win
    }
  }) and if game.turns_taken < 35 { sure_ending(game, move) != :loss }
}

// The computer can tell as much from its masked game as from the real one.
fn masking_hides_no_ending(game: Game, move: Move) -> Bool fails nothing {
  proved require could_be_typed(game, move)

  claim result

  seat = game.current_seat()
  known = game.masked(seat)
  prove every other: Seat {
    known.fortunes.treasury.points(other) == game.fortunes.treasury.points(other)
  }

  if move is :cast(number) {
    prove known.book.opening(number).spell_seen_by(seat)
      == game.book.opening(number).spell_seen_by(seat)
    if game.book.opening(number).spell_seen_by(seat) is some(spell) {
      if not forecast.forecast_hides_buried(known.fortunes, game.fortunes, spell, seat) {
        return false
      }

      prove CastForecast(known.fortunes, spell, seat) == CastForecast(game.fortunes, spell, seat)
    }
  }

  sure_ending(known, move) == sure_ending(game, move)
}

// The game after the move, which ends just as `sure_ending` says.
fn played(game: Game, move: Move) -> Game fails nothing {
  proved require not game.is_over() and could_be_typed(game, move)

  claim (sure_ending(game, move) is not none) == is_sure_ending(game, move, result)
  claim if sure_ending(game, move) is some(told) {
    (told is :sole_win) == is_only_winner(result.fortunes, game.current_seat())
      and (told is :loss) == not rules.has_highest_score(result.fortunes, game.current_seat())
  }

  seat = game.current_seat()
  var after = copy game
  event = after.play(seat, move) catch _ { panic("the move is possible") }
  :cast(number) = move else return after
  :cast(casting) = event else panic("a cast is announced")
  foretold = game.forecast_cast(seat, number) catch _ { return after }
  var fortunes = copy game.fortunes
  hits = fortunes.resolve(foretold.spell, seat)
  prove foretold.spell == casting.spell
  prove identical(fortunes, after.fortunes) and hits == casting.hits

  proof sure_if_no_blind_gift(foretold, game.fortunes, fortunes, seat, hits)
  prove every each in 0..fortunes.players {
    foretold.scores[each].after is none
      or foretold.scores[each].after == fortunes.treasury.points(each)
  }

  after
}

proof fn sure_if_no_blind_gift(
  foretold: CastForecast,
  before: Fortunes,
  after: Fortunes,
  caster: Seat,
  hits: [Hit],
) {
  require foretold.foretells(before, after, hits)
    and rules.is_whole_truth(before, after, caster, hits)
  require every treasure in before.treasury.hoard {
    if after.treasury.holder(treasure) is some(gainer) { gainer < before.players }
  }

  claim (every score in foretold.scores { score.after is not none }) == leaves_buried(before, after)

  if hits.first_where(hit => forecast.is_buried_gift(before, hit)) is some(hit)
      and hit.outcome is :gained(treasure) {
    prove before.treasury.hoard.has(treasure) and after.treasury.holder(treasure) == hit.seat
    prove foretold.scores[hit.seat].after is none
  }
}
