// How computers play when a move could end the game.
import random
import ./book { Book }
import ./computer { Level, choose }
import ./deck
import ./game { Game, Move, on_turn }
import ./magic { Fortunes, with_wards }
import ./page { Effect, Target }
import ./sheet { Sheet, words_on }
import ./treasury { Treasure, holding, with_top }

// A spell in a staged book. Unless it has been opened, each page is its scribe's secret.
data Written { opening: Int, target: Target, effect: Effect, is_opened: Bool = true }

// A game whose book has the sheets named in `nest`, from the cover inward, and these spells. The
// rest of the deck is dealt at random, and nothing is spent.
fn dealt_around(spells: [Written], nest: Str, turn: Int, fortunes: Fortunes, seed: Int) -> Game {
  var rng = random.new(seed)
  dealt = deck.deal(fortunes.players, edit rng)
  var targets = dealt.flat_map(words_on).map(face => face.0)
  var effects = dealt.flat_map(words_on).map(face => face.1)
  bound = nest.char_list().map(letter => Int(letter) - 'A')

  // A sheet's outside is at twice its index in those lists, and its inside comes next.
  faces = bound.map(i => 2 * i + 1) + bound.reversed().map(i => 2 * i)
  var lefts = Map<Int, Target>(), rights = Map<Int, Effect>()
  for spell in spells {
    lefts[faces[spell.opening - 1]] = spell.target
    rights[faces[faces.size - 1 - spell.opening]] = spell.effect
  }

  swap_in(edit targets, lefts)
  swap_in(edit effects, rights)
  sheets = List.filled_by(
    12,
    i => Sheet(
      dealt[i].letter,
      dealt[i].scribe,
      outside: (targets[2 * i], effects[2 * i]),
      inside: (targets[2 * i + 1], effects[2 * i + 1]),
    ),
  )

  var book = Book(bound.map(i => sheets[i]))
  for spell in spells.filter(spell => spell.is_opened) { _ = book.open(spell.opening) }
  on_turn(turn, fortunes, Book(book.sheets), sheets)
}

// Puts the wanted words in their places, by swaps, so the deck keeps its makeup.
fn swap_in<Words: Copy + Equal>(edit pages: List<Words>, wanted: Map<Int, Words>) {
  var settled = Set<Int>()
  for place, words in wanted {
    places = List.filled_by(pages.size, i => i)
    from = places.first_where(i => pages[i] == words and not settled.has(i)) else panic("none left")
    pages.swap(place, from)
    settled.add(place)
  }
}

fn scores(game: Game) -> List<Int> {
  List.filled_by(game.fortunes.players, seat => game.fortunes.treasury.score(seat))
}

fn played(take game: Game, move: Move) -> Game {
  _ = game.play(game.current_seat(), move)
  game
}

// A computer's move in each of 40 deals, with other luck in each, and what comes of it.
fn choices(level: Level, deal: fn(Int) -> Game) -> List<(Move, Game)> {
  List.filled_by(40, seed => {
    game = deal(seed)
    move = choose(level, game, u64(seed))
    (move, played(game, move))
  })
}

fn all_but(others: [Treasure]) -> List<Treasure> {
  Treasure.all.filter(treasure => not others.has(treasure))
}

// Rex is first, and leads ann by 34 to 19, with one treasure in the hoard.
fn far_ahead(seed: Int) -> Game {
  anns: List<Treasure> = [:thimble, :moth, :ladder, :slipper, :clock, :comb, :fiddle]
  fortunes = with_wards(Fortunes(2, holding([all_but(anns + [Treasure.spoon]), anns])), [1])
  spells = [
    Written { opening: 1, target: :rivals, effect: :gift },
    Written { opening: 2, target: :caster, effect: :filch },
  ]
  dealt_around(spells, "ABD", 23, fortunes, seed)
}

test "hard gives a rival the last treasure if that wins it the game, and easy doesn't" {
  expect scores(far_ahead(0)) == [34, 19]
  expect choices(:easy, far_ahead).all(((move, _)) => move != :cast(1))
  for (move, after) in choices(:hard, far_ahead) {
    expect move == :cast(1) and after.is_over() and scores(after) == [34, 22]
  }
}

// Rex is second of three, and last with 9, and the hoard has two treasures.
pub fn far_behind(seed: Int) -> Game {
  rexs: List<Treasure> = [:moth, :slipper, :clock, :key]
  bobs: List<Treasure> = [:thimble, :mirror, :kettle, :crown]
  anns = all_but(rexs + bobs + [Treasure.spoon, Treasure.button])
  spells = [Written { opening: 7, target: :caster, effect: :bounty }]
  dealt_around(spells, "BACDF", 23, Fortunes(3, holding([anns, rexs, bobs])), seed)
}

test "hard doesn't take the last treasures if that loses it the game, and easy does" {
  expect scores(far_behind(0)) == [23, 9, 16]
  for (move, after) in choices(:easy, far_behind) {
    expect move == :cast(7) and after.is_over() and scores(after) == [23, 15, 16]
  }

  expect choices(:hard, far_behind).all(((move, _)) => move != :cast(7))
}

// Rex has the last turn, and leads ann by 6 to 5. It knows only the left page of opening 1.
fn just_ahead(seed: Int) -> Game {
  spells = [Written { opening: 1, target: :caster, effect: Effect.all[seed % 7], is_opened: false }]
  dealt_around(spells, "BAC", 36, Fortunes(2, holding([[:pearl], [:mirror, :comb]])), seed)
}

test "on the last turn, hard doesn't stake its lead on a page that it can't read" {
  for (move, after) in choices(:hard, just_ahead) {
    expect move is :insert(_, _) | :refold(_) and after.is_over() and scores(after) == [5, 6]
  }
}

// Rex has the last turn, and trails ann by 5 to 6. It knows only the right page of opening 2.
fn just_behind(seed: Int) -> Game {
  treasury = with_top(holding([[:pearl, :comb], [:ladder, :slipper]]), [:thimble, :egg])
  spells = [
    Written { opening: 1, target: :caster, effect: :gift },
    Written { opening: 2, target: Target.all[seed % 6], effect: :bounty, is_opened: false },
  ]
  dealt_around(spells, "ACBE", 36, Fortunes(2, treasury), seed)
}

test "on the last turn, hard takes a small sure win over a chance of a large one" {
  expect scores(just_behind(0)) == [6, 5]
  for (move, after) in choices(:hard, just_behind) {
    expect move == :cast(1) and after.is_over() and scores(after) == [6, 8]
  }
}
