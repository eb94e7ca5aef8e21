// Proves that a hard computer doesn't throw a game away. Nothing calls this code. Each function
// makes the computer's move in the real game, and looks at what came of it.
part of hard

import ./computer
import ./spell_rules as rules
import ./treasury { Treasure }

// The move ended the game. If it was a cast, the mover knew both of its pages, and it handed out
// nothing from below the hoard's top three.
spec fn is_sure_ending(before: Game, move: Move, after: Game) -> Bool {
  after.is_over()
    and if move is :cast(number) {
      before.book.has_opening(number)
        and game.may_read(before.book, number, before.current_seat())
        and every treasure in before.fortunes.treasury.hoard {
          after.fortunes.treasury.holder(treasure) is none
            or before.fortunes.treasury.hoard.last_items(3).has(treasure)
        }
    }
}

spec fn is_only_winner(fortunes: Fortunes, seat: Seat) -> Bool {
  every rival in 0..fortunes.players {
    rival == seat or fortunes.treasury.points(rival) < fortunes.treasury.points(seat)
  }
}

spec fn is_sure_win(before: Game, move: Move, after: Game) -> Bool {
  is_sure_ending(before, move, after) and is_only_winner(after.fortunes, before.current_seat())
}

// **Hard takes a sure win.** If any move is a sure ending that it alone would win, so is its own.
pub fn takes_sure_win(game: Game, other: Move, seed: u64) -> ProofOnly<Bool> fails nothing {
  proved require not game.is_over() and could_be_typed(game, other)

  claim result

  chosen = computer.choose(:hard, game, seed)
  after_other = played(game, other)
  after_chosen = played(game, chosen)
  proof_only(not is_sure_win(game, other, after_other) or is_sure_win(game, chosen, after_chosen))
}

// **Hard makes no sure loss.** Before turn 36, a sure ending of its own leaves it a winner.
pub fn makes_no_sure_loss(game: Game, seed: u64) -> ProofOnly<Bool> fails nothing {
  proved require not game.is_over() and game.turns_taken < 35

  claim result

  chosen = computer.choose(:hard, game, seed)
  after = played(game, chosen)
  proof_only(
    not is_sure_ending(game, chosen, after)
      or rules.has_highest_score(after.fortunes, game.current_seat())
  )
}

fn played(game: Game, move: Move) -> Game fails nothing {
  proved require not game.is_over() and could_be_typed(game, move)

  var after = copy game
  _ = after.play(game.current_seat(), move) catch _ { panic("the move is possible") }
  after
}
