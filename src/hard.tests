import ./page { Effect, Target }
import ./sheet { Sheet }
import ./testing/layouts { book_of, lay_out }

// Nobody has a treasure, and the hoard's top two are the Thorn Crown (5) and the Thorn Fiddle (3).
fn position(spells: [(Target, Effect)], opened: [Int], take hand: List<Sheet>) -> Game {
  lay_out(book_of([1, 1], spells, opened), loose: hand).masked(0)
}

const three_spells: List<(Target, Effect)> = [(:caster, :ward), (:next, :gift), (:caster, :bounty)]

test "it sets up a good spell on pages that only it knows" {
  var rng = random.new(each(0..5))
  hand = [Sheet('C', 0, outside: (:next, :fumble), inside: (:caster, :bounty))]
  expect choose(position(three_spells, [], hand), edit rng) == :insert('C', 2)
}

test "it takes a good spell that a rival could otherwise cast" {
  var rng = random.new(each(0..5))
  hand = [Sheet('C', 0, outside: (:next, :fumble), inside: (:caster, :gift))]
  expect choose(position(three_spells, [3], hand), edit rng) == :cast(3)
}
