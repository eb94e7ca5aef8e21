import ./book { with_sheets }
import ./command { Name }
import ./page { Effect }
import ./screen
import ./sheet { reworded_sheet }
import ./testing/layouts { all_but, book_of, lay_out }
import ./testing/positions { accepted_moves, lookalike, random_positions }
import ./treasury { holding }

// A game in any state, which only this module can make. Tests use testing/layouts.tests instead.
pub fn assembled(
  take book: Book,
  take loose: List<Sheet>,
  take fortunes: Fortunes,
  turns_taken: Int,
  seed: u64,
) -> Game {
  Game { book, loose, fortunes, turns_taken, rng: random.new(seed) }
}

// The same game, but with other words on each page that `should_change` picks. Each shift from 1 to
// 5 gives different ones.
pub fn rewritten(game: Game, shift: Int, should_change: fn(PageId) -> Bool) -> Game {
  Game {
    ..game,
    book: with_sheets(
      game.book,
      game.book.sheets.map(sheet => reworded_sheet(sheet, shift, should_change)),
    ),
    loose: game.loose.map(sheet => reworded_sheet(sheet, shift, should_change)),
  }
}

// The openings are A2|B1, B2|B3 and B4|A3, and each is `caster | gift`.
fn gifts() -> Book { book_of([0, 1], [(:caster, :gift)]) }

fn Game.nest(self) -> Text { @book.sheets.map(sheet => "{sheet.letter}").join("") }

test "the sheets are dealt equally, and each player has one in the book" {
  players = each(2, 3, 4)
  game = Game(players, 1)
  for seat in 0..players {
    expect game.book.sheets.count(sheet => sheet.scribe == seat) == 1
    expect game.loose.count(sheet => sheet.scribe == seat) == 12 / players - 1
  }
}

test "players take turns inserting, refolding and casting" {
  var game = lay_out(gifts())
  expect game.play(0, :insert('E', 0)) == :inserted('E', 0)
  expect game.play(1, :insert('D', 3)) == :inserted('D', 3)
  expect game.play(0, :refold('B')) == :refolded('B')
  :cast(casting) = game.play(1, :cast(7)) else panic("not a cast")
  expect casting.hits == [Hit { seat: 1, outcome: :gained(:crown) }] and casting.fright is none
  expect game.nest() == "EABD"
}

test "each kind of bad move is refused" {
  var game = lay_out(gifts())
  expect game.play(1, :cast(1)) fails :not_your_turn
  expect game.play(0, :insert(each('A', 'D', 'Z'), 0)) fails :not_in_hand
  expect game.play(0, :insert('C', each(-1, 3))) fails :no_such_depth
  expect game.play(0, :refold('C')) fails :not_in_book
  expect game.play(0, :cast(each(0, 4))) fails :no_such_opening
  _ = game.play(0, :cast(2))
  expect game.play(1, :cast(2)) fails :spent
}

test "a forecast is refused as the cast is, but not for being out of turn" {
  var game = lay_out(gifts())
  expect game.forecast_cast(1, each(-1, 0, 4)) fails :no_such_opening
  expect game.forecast_cast(1, 2).spell == Spell { target: :caster, effect: :gift, scribe: 1 }
  _ = game.play(0, :cast(2))
  expect game.forecast_cast(each(0, 1), 2) fails :spent
}

test "a forecast needs both pages to be the caster's own or opened" {
  var game = lay_out(gifts())
  expect game.forecast_cast(0, each(1, 2, 3)) fails :unknown_pages
  expect game.forecast_cast(1, each(1, 3)) fails :unknown_pages

  // Then the openings are A2|B3, B4|B1 and B2|A3, with B2 and B3 opened.
  _ = game.play(0, :cast(2))
  _ = game.play(1, :refold('B'))
  expect game.forecast_cast(0, each(1, 3)).spell.effect == :gift
  expect game.forecast_cast(0, 2) fails :unknown_pages
}

test "a strong spell sends any one sheet to any other depth" {
  effect = each(Effect.bounty, :curse, :plunder)
  var nests = Set<Text>()
  for seed in 0..40 {
    var game = lay_out(book_of([0, 1], [(:caster, effect)]), seed: u64(seed))
    _ = game.play(0, :insert('C', 2))
    _ = game.play(1, :cast(1))
    nests.add(game.nest())
  }

  expect nests == Set.of<Text>(["BAC", "BCA", "ACB", "CAB"])
}

test "a fright can't be foretold from the last one" {
  var pairs = Set<(Int, Int)>()
  for seed in 0..40 {
    var game = lay_out(book_of([0, 1], [(:caster, :curse)]), seed: u64(seed))
    pairs.add((game.frighten().from, game.frighten().from))
  }

  expect pairs.size == 4
}

test "the first fright differs from one deal to another" {
  var depths = Set<Int>()
  for seed in 0..40 {
    var game = Game(4, u64(seed))
    depths.add(game.frighten().from)
  }

  expect depths.size == 4
}

test "the game ends after its last turn" {
  var game = lay_out(gifts())
  for turn in 0..36 { _ = game.play(turn % 2, :refold('A')) }
  expect game.play(0, :refold('A')) fails :no_game
}

test "the game ends as soon as the hoard is empty" {
  var game = lay_out(gifts(), Fortunes(2, holding([all_but([:key])])))
  _ = game.play(0, :cast(1))
  expect game.play(1, :cast(2)) fails :no_game
}

test "a masked game has all that its viewer is shown, and nothing that's hidden from them" (
  players: PlayerCount,
  seed: u32,
) {
  names: List<Name> = ["ann", "bob", "cy", "di"]
  var rng = random.new(seed)
  for game in random_positions(players, edit rng) {
    viewer = rng.below(players)
    var masked = game.masked(viewer)
    expect screen.board(masked, names[..players], viewer)
      == screen.board(game, names[..players], viewer)

    var twin = lookalike(game, viewer, edit rng).masked(viewer)
    expect twin.book == masked.book and twin.loose == masked.loose
    expect twin.fortunes == masked.fortunes and twin.rng.next() == masked.rng.next()
  }
}

test "the possible moves are those that the game accepts, each once" (
  players: PlayerCount,
  seed: u32,
) {
  var rng = random.new(seed)
  game = rng.choice(random_positions(players, edit rng)) else panic("a game has a turn")
  expect game.possible_moves().map(move => "{move}").sorted()
    == accepted_moves(game).map(move => "{move}").sorted()
}
