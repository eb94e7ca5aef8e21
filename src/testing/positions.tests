// Games and moves that are drawn at random, and twins of a game that a player can't tell from it.
import random
import ../game { Game, Move, assembled, rewritten }
import ../magic { PlayerCount, with_treasury }
import ../page { PageId, Seat }
import ../treasury { reburied }

// Mostly moves that are allowed, and never one that shows what's on the pages.
pub fn random_move(game: Game, edit rng: random.Rng) -> Move {
  letter = Char(u8('A' + rng.below(13)))
  size = game.book.sheets.size
  match rng.below(8) {
    0..=3 => :insert(letter, rng.below(size + 3) - 1)
    4 => :refold(letter)
    else => :cast(rng.below(2 * size + 1))
  }
}

// The game before each turn of one that's played at random.
pub fn random_positions(players: PlayerCount, edit rng: random.Rng) -> List<Game> {
  var game = Game(players, rng.next()), positions = List<Game>()
  while not game.is_over() {
    positions.push(game)
    _ = game.play(game.current_seat(), rng.choice(game.possible_moves()) else panic("no move"))
  }

  positions
}

// Tries every move that could be typed, within one of the limits, and keeps those that are
// accepted.
pub fn accepted_moves(game: Game) -> List<Move> {
  var moves = List.filled_by(25, opening => Move.cast(opening))
  for letter in "ABCDEFGHIJKLM".chars {
    moves.push(:refold(letter))
    for depth in -1..=13 { moves.push(:insert(letter, depth)) }
  }

  moves.filter(move => {
    var trial = copy game
    _ = trial.play(game.current_seat(), move) catch _ { return false }
    true
  })
}

// Others' pages that haven't been opened.
pub fn pages_hidden_from(game: Game, viewer: Seat) -> Set<PageId> {
  var hidden = Set<PageId>()
  for sheet in game.book.sheets + game.loose {
    if sheet.scribe == viewer { continue }
    for face in [sheet.outside, sheet.inside] {
      if not face.left.is_opened { hidden.add(face.left.id) }
      if not face.right.is_opened { hidden.add(face.right.id) }
    }
  }

  hidden
}

// A game that the viewer can't tell from this one: others' unopened pages, the hoard below its top
// three and the frights to come are all different.
pub fn lookalike(game: Game, viewer: Seat, edit rng: random.Rng) -> Game {
  hidden = pages_hidden_from(game, viewer)
  twin = rewritten(game, rng.between(1, 5), id => hidden.has(id))
  fortunes = with_treasury(game.fortunes, reburied(game.fortunes.treasury, edit rng))
  assembled(twin.book, twin.loose, fortunes, game.turns_taken, rng.next())
}
