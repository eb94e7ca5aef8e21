import ./sheet { Sheet }
import ./testing/layouts { book_of, lay_out }

// Nobody has a treasure, and the hoard's top two are the Thorn Crown (5) and the Thorn Fiddle (3).
fn position(spells: [(Target, Effect)], opened: [Int], take hand: List<Sheet>) -> Game {
  lay_out(book_of([1, 1], spells, opened), loose: hand).masked(0)
}

const three_spells: List<(Target, Effect)> = [(:caster, :ward), (:next, :gift), (:caster, :bounty)]

test "it sets up a good spell on pages that only it knows" {
  var rng = random.new(each(0..5))
  hand = [Sheet('C', 0, outside: (:next, :fumble), inside: (:caster, :bounty))]
  expect choose(position(three_spells, [], hand), edit rng) == :insert('C', 2)
}

test "it takes a good spell that a rival could otherwise cast" {
  var rng = random.new(each(0..5))
  hand = [Sheet('C', 0, outside: (:next, :fumble), inside: (:caster, :gift))]
  expect choose(position(three_spells, [3], hand), edit rng) == :cast(3)
}

// The deck has 9 gifts, worth 5 each here, 3 bounties, worth 10, and 2 wards.
test "it weighs an unknown page by those of the deck that it hasn't seen" {
  guess = Guess { caster: 0, target: :caster, effect: none, scribe: 1 }
  var at_first = Outlook(position(three_spells, [], []))
  expect at_first.gain(guess) == (9.0 * 5.0 + 3.0 * 10.0 + 2.0) / 24.0

  var later = Outlook(position(three_spells, [2, 3], []))
  expect later.gain(guess) == (8.0 * 5.0 + 2.0 * 10.0 + 2.0) / 22.0
}
