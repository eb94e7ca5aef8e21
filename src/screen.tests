import random
import ./game { rewritten }
import ./magic { Outcome, PlayerCount }
import ./testing/layouts { book_of, lay_out }
import ./testing/positions { pages_hidden_from, random_move }
import ./treasury { holding }

const two: List<Name> = ["ann", "bob"]
const four: List<Name> = ["ann", "bob", "cy", "di"]

test "the board stars a player's secrets, and hides those of others" {
  var game = lay_out(book_of([0, 1], [(:caster, :gift)]))
  _ = game.play(0, :cast(1))
  _ = game.play(1, :insert('D', 2))
  expect board(game, two, 1) == """

    -- Turn 3 of 36 --
      ann  5  Thorn Crown (5)
      bob  0
    The hoard has 15. From the top: Thorn Fiddle (3), Thorn Key (2), Thorn Comb (1)
    The book, from cover to center: 1:A 2:B 3:D
                (cover)  |  ?        A ann
      1  A ann   caster  |  gift     B bob  spent
      2  B bob  caster*  |  gift*    D bob
      3  D bob  caster*  |  gift*    D bob
      4  D bob  caster*  |  gift*    B bob
      5  B bob  caster*  |  ?        A ann
         A ann        ?  |  (cover)
    Your hand:
      F  outside: caster* | gift*  inside: caster* | gift*
      H  outside: caster* | gift*  inside: caster* | gift*
      J  outside: caster* | gift*  inside: caster* | gift*
      L  outside: caster* | gift*  inside: caster* | gift*

    """
}

test "a strong spell is told with its results and the book's fright" {
  var game = lay_out(book_of([0, 1], [(:caster, :bounty)]))
  expect narration(game.play(0, :cast(2)), two, 0) == """
    ann opens the book at 2: caster | BOUNTY
      ann receives the Thorn Crown (5).
      ann receives the Thorn Fiddle (3).
      The book shrieks! Sheet B bolts from depth 2 to depth 1.

    """
}

// Ann casts, and bob is hit.
fn told_of(outcome: Outcome) -> Text { hit_words(Hit { seat: 1, outcome }, two, 0) }

test told_of {
  :gained(:egg)  => "bob receives the Ember Egg (5)."
  :dropped(:egg) => "bob loses the Ember Egg (5) to the hoard."
  :robbed(:egg)  => "ann takes the Ember Egg (5) from bob."
  :warded        => "A ward shimmers around bob."
  :ward_broke    => "bob's ward takes the blow, and shatters."
  :untouched     => "The spell fizzles on bob."
}

test "the standings say who is warded" {
  var fortunes = Fortunes(2, holding([]))
  _ = fortunes.resolve(Spell { target: :next, effect: :ward, scribe: 0 }, 0)
  expect standings(fortunes, two).lines() == ["  ann           0", "  bob (warded)  0"]
}

test "a hand shows each face's own pages" {
  expect hand([Sheet('C', 0, (:next, :ward), (:leader, :curse))], 0)
    == "Your hand:\n  C  outside: next* | ward*  inside: leader* | CURSE*\n"
}

expect ending(Fortunes(2, holding([])), two).contains("The candle is out")
expect ending(Fortunes(2, holding([copy Treasure.all])), two).contains("The hoard is empty")
expect ending(Fortunes(2, holding([[:egg], [:moth, :ladder]])), two).ends_with("\nbob wins!\n")

expect ending(Fortunes(3, holding([[:egg], [], [:pearl]])), four[..3])
  .ends_with("\nann and cy share the win!\n")

test "a long list of treasures goes on under its owner" {
  expect standings(Fortunes(2, holding([[:moth, :egg, :key, :crown], []])), two).lines() == [
    "  ann  16  Moon Moth (2), Ember Egg (5), Thorn Key (2)",
    "           Thorn Crown (5)",
    "  bob   0",
  ]
}

// Plays a game at random, and returns all that the viewer is told, with the game as it ended.
fn transcript(take game: Game, seed: u32, viewer: Seat) -> (Text, Game) {
  names = four[..game.fortunes.players]
  var rng = random.new(seed), text = ""
  while not game.is_over() {
    text.add(board(game, names, viewer))
    tried = random_move(game, edit rng)
    reply = forecast_words(game.forecast(viewer, tried), names, viewer) catch refusal {
      "{refusal.message}"
    }

    text.add(reply)
    mover = game.current_seat()
    event = game.play(mover, random_move(game, edit rng)) catch refusal {
      text.add(refusal.message)
      continue
    }

    text.add(narration(event, names, mover))
  }

  (text + ending(game.fortunes, names), game)
}

test "nothing that a player is told depends on others' unopened pages" (
  players: PlayerCount,
  seed: u32,
) {
  viewer = seed % players
  dealt = Game(players, seed)
  (told, ended) = transcript(dealt, seed, viewer)
  hidden = pages_hidden_from(ended, viewer)
  expect transcript(rewritten(dealt, 1, id => hidden.has(id)), seed, viewer).0 == told
}
