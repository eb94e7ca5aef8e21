// Games that are laid out by hand. Use `lay_out` with `book_of`, unless the game needs the real
// deck, as it does for a hard computer to guess at the pages. Then use `dealt_around`.
import random
import ../book { Book }
import ../deck
import ../game { Game, assembled }
import ../magic { Fortunes }
import ../page { Effect, Seat, Target }
import ../sheet { Sheet, words_on }
import ../treasury { Treasure, holding }

// A game with this book, on this turn, counted from 1. Unless they're given, there are two players
// with no treasures, and seats 0 and 1 hold the rest of A to L by turns, with `caster | gift` on
// every face. The seed decides the frights.
pub fn lay_out(
  book: Book,
  fortunes: Fortunes = Fortunes(2, holding([])),
  turn: Int = 1,
  loose: List<Sheet>? = none,
  seed: u64 = 0,
) -> Game {
  plain = List.filled_by(12, i => Sheet(letter_at(i), i % 2, (:caster, :gift), (:caster, :gift)))
  assembled(book, loose else copy plain[book.sheets.size..], fortunes, turn - 1, seed)
}

// A book with a sheet for each scribe, from A at the cover inward. It has these spells from opening
// 1 on, over and over if they run out. The pages of those in `opened` are known to all, but nothing
// is spent.
pub fn book_of(scribes: [Seat], spells: [(Target, Effect)], opened: [Int] = []) -> Book {
  // The two covers take the spell that would come after the last opening.
  faces = 2 * scribes.size
  read = List.filled_by(faces, i => spells[i % spells.size])
  var book = Book(
    List.filled_by(
      scribes.size,
      depth => Sheet(
        letter_at(depth),
        scribes[depth],
        outside: (read[faces - depth - 1].0, read[(faces + depth - 1) % faces].1),
        inside: (read[depth].0, read[faces - depth - 2].1),
      ),
    )
  )

  for number in opened { expect book.open(number).effect == read[number - 1].1 }
  Book(book.sheets)
}

fn letter_at(index: Int) -> Char { Char(u8('A' + index)) }

pub fn all_but(others: [Treasure]) -> List<Treasure> {
  Treasure.all.filter(treasure => not others.has(treasure))
}

// ## With the real deck

// A spell in a dealt book. Unless it has been opened, each page is its scribe's secret.
pub data Written { opening: Int, target: Target, effect: Effect, is_opened: Bool = true }

// A game whose book has the sheets named in `nest`, from the cover inward, and these spells. The
// rest of the deck is dealt at random, and nothing is spent.
pub fn dealt_around(
  spells: [Written],
  nest: Str,
  turn: Int,
  fortunes: Fortunes,
  seed: Int,
) -> Game {
  var rng = random.new(seed)
  dealt = deck.deal(fortunes.players, edit rng)
  var targets = dealt.flat_map(words_on).map(face => face.0)
  var effects = dealt.flat_map(words_on).map(face => face.1)
  bound = nest.char_list().map(letter => Int(letter) - 'A')

  // A sheet's outside is at twice its index in those lists, and its inside comes next.
  faces = bound.map(i => 2 * i + 1) + bound.reversed().map(i => 2 * i)
  var lefts = Map<Int, Target>(), rights = Map<Int, Effect>()
  for spell in spells {
    lefts[faces[spell.opening - 1]] = spell.target
    rights[faces[faces.size - 1 - spell.opening]] = spell.effect
  }

  swap_in(edit targets, lefts)
  swap_in(edit effects, rights)
  sheets = List.filled_by(
    12,
    i => Sheet(
      dealt[i].letter,
      dealt[i].scribe,
      outside: (targets[2 * i], effects[2 * i]),
      inside: (targets[2 * i + 1], effects[2 * i + 1]),
    ),
  )

  var book = Book(bound.map(i => sheets[i]))
  for spell in spells.filter(spell => spell.is_opened) { _ = book.open(spell.opening) }
  loose = sheets.filter(sheet => not nest.char_list().has(sheet.letter))
  lay_out(Book(book.sheets), fortunes, turn, loose)
}

// Puts the wanted words in their places, by swaps, so the deck keeps its makeup.
fn swap_in<Words: Copy + Equal>(edit pages: List<Words>, wanted: Map<Int, Words>) {
  var settled = Set<Int>()
  for place, words in wanted {
    places = List.filled_by(pages.size, i => i)
    from = places.first_where(i => pages[i] == words and not settled.has(i)) else panic("none left")
    pages.swap(place, from)
    settled.add(place)
  }
}

// Rex is second of three, and last with 9, and the hoard has two treasures.
pub fn far_behind(seed: Int) -> Game {
  rexs: List<Treasure> = [:moth, :slipper, :clock, :key]
  bobs: List<Treasure> = [:thimble, :mirror, :kettle, :crown]
  anns = all_but(rexs + bobs + [Treasure.spoon, Treasure.button])
  spells = [Written { opening: 7, target: :caster, effect: :bounty }]
  dealt_around(spells, "BACDF", 23, Fortunes(3, holding([anns, rexs, bobs])), seed)
}
