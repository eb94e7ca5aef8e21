pub fn with_sheets(book: Book, take sheets: List<Sheet>) -> Book { Book { ..book, sheets } }

fn plain_sheet(letter: Char) -> Sheet { Sheet(letter, 0, (:caster, :gift), (:rivals, :curse)) }

fn plain_book(letters: Str) -> Book { Book(letters.char_list().map(plain_sheet)) }

fn label<Words>(page: Page<Words>) -> Text { "{page.id.sheet}{page.id.number}" }

fn Book.openings(self) -> Text {
  List
    .filled_by(@last_opening(), i => @opening(i + 1))
    .map(opening => "{label(opening.left)}|{label(opening.right)}")
    .join(" ")
}

expect plain_book("A").openings() == "A2|A3"
expect plain_book("ABC").openings() == "A2|B1 B2|C1 C2|C3 C4|B3 B4|A3"

test "inserting a sheet splits an opening in each half of the book" {
  var book = plain_book("AB")
  book.insert(1, plain_sheet('C'))
  expect book.openings() == "A2|C1 C2|B1 B2|B3 B4|C3 C4|A3"
}

test "refolding a sheet rewrites four spells, and doing it again restores them" {
  var book = plain_book("ABC")
  book.refold(1)
  expect book.openings() == "A2|B3 B4|C1 C2|C3 C4|B1 B2|A3"
  book.refold(1)
  expect book == plain_book("ABC")
}

test "moving the cover to the center brings its outside into play" {
  var book = plain_book("ABC")
  book.move(0, 2)
  expect book.openings() == "B2|C1 C2|A1 A2|A3 A4|C3 C4|B3"
}

test "only its scribe can read a new sheet" {
  opening = plain_book("A").opening(1)
  expect opening.left.seen_by(0) == :rivals and opening.right.seen_by(0) == :curse
  viewer = each(1, 2, 3)
  expect opening.left.seen_by(viewer) is none and opening.right.seen_by(viewer) is none
}

test "opening the book shows two pages, which stay known when their sheets move" {
  var book = plain_book("AB")
  expect book.open(1) == Spell { target: :rivals, effect: :gift, scribe: 0 }
  expect book.opening(1).left.seen_by(1) == :rivals and book.opening(1).right.seen_by(1) == :gift
  expect book.opening(2).left.seen_by(1) is none and book.opening(3).right.seen_by(1) is none

  book.move(0, 1)
  expect book.opening(2).left.seen_by(1) == :rivals and book.opening(2).right.seen_by(1) is none
}

test "a pair of pages is spent whenever they meet again, but not with other partners" {
  var book = plain_book("AB")
  _ = book.open(1)
  expect book.is_spent(1) and not book.is_spent(2) and not book.is_spent(3)

  book.refold(1)
  expect not book.is_spent(1)
  book.refold(0)
  expect book.openings() == "A4|B3 B4|B1 B2|A1" and not book.is_spent(3)
  book.refold(0)
  book.refold(1)
  expect book.is_spent(1)
}
