import ./testing/layouts { book_of, lay_out }

// Seat 0 has no sheets, and the hoard's top two are the Thorn Crown (5) and the Thorn Fiddle (3).
fn outlook_after(opened: [Int]) -> Outlook {
  book = book_of([1, 1], [(:caster, :ward), (:next, :gift), (:caster, :bounty)], opened)
  Outlook(lay_out(book, loose: []).masked(0))
}

// The deck has 9 gifts, worth 5 each here, 3 bounties, worth 10, and 2 wards.
test "it weighs an unknown page by those of the deck that it hasn't seen" {
  guess = Guess { caster: 0, target: :caster, effect: none, scribe: 1 }
  var at_first = outlook_after([])
  expect at_first.gain(guess) == (9.0 * 5.0 + 3.0 * 10.0 + 2.0) / 24.0

  var later = outlook_after([2, 3])
  expect later.gain(guess) == (8.0 * 5.0 + 2.0 * 10.0 + 2.0) / 22.0
}
