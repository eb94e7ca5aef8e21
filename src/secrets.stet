// Proves that what a player is shown, and what a computer chooses, doesn't depend on what's hidden
// from them. The server never runs this code. Each function does one thing in two games that
// differ only in what's hidden.
part of room

import ./book { Book }
import ./page { Page }
import ./sheet { Sheet }

// This doesn't call `seen_by`, or a slip there would change the rule along with the code.
spec fn pages_look_alike<Words: Copy + Equal>(
  a: Page<Words>,
  b: Page<Words>,
  viewer: Seat,
) -> Bool {
  a.id == b.id
    and a.scribe == b.scribe
    and a.is_opened == b.is_opened
    and if a.scribe == viewer or a.is_opened { a.written() == b.written() }
}

spec fn sheets_look_alike(a: [Sheet], b: [Sheet], viewer: Seat) -> Bool {
  a.size == b.size and every i in 0..a.size {
    pages_look_alike(a[i].outside.left, b[i].outside.left, viewer)
      and pages_look_alike(a[i].outside.right, b[i].outside.right, viewer)
      and pages_look_alike(a[i].inside.left, b[i].inside.left, viewer)
      and pages_look_alike(a[i].inside.right, b[i].inside.right, viewer)
  }
}

spec fn books_look_alike(a: Book, b: Book, viewer: Seat) -> Bool {
  sheets_look_alike(a.sheets, b.sheets, viewer) and a.spent == b.spent
}

// The two games differ at most in the pages that the viewer may not read, and the frights to come.
spec fn alike_but_for_pages_and_frights(a: Game, b: Game, viewer: Seat) -> Bool {
  books_look_alike(a.book, b.book, viewer)
    and sheets_look_alike(a.loose, b.loose, viewer)
    and identical(a.fortunes, b.fortunes)
    and a.turns_taken == b.turns_taken
}

proof fn own_sheets_are_the_same(a: [Sheet], b: [Sheet], viewer: Seat) {
  require sheets_look_alike(a, b, viewer)

  claim identical(
    a.filter(sheet => sheet.scribe == viewer),
    b.filter(sheet => sheet.scribe == viewer),
  )

  if a.size > 0 {
    own_sheets_are_the_same(a[..a.size - 1], b[..b.size - 1], viewer)
  }
}

// The prover compares two runs of `pages` only where code makes both, so this isn't a lemma.
fn are_drawn_alike(a: Book, b: Book, names: [Name], viewer: Seat) -> Bool {
  proved require books_look_alike(a, b, viewer)

  claim result

  screen.pages(a, names, viewer) == screen.pages(b, names, viewer)
}

proof fn searches_agree(a: Game, b: Game, viewer: Seat, letter: Char, seat: Seat) {
  require alike_but_for_pages_and_frights(a, b, viewer)

  claim a.book.sheets.find_where(sheet => sheet.letter == letter)
    == b.book.sheets.find_where(sheet => sheet.letter == letter)
  claim a.loose.find_where(sheet => sheet.letter == letter and sheet.scribe == seat)
    == b.loose.find_where(sheet => sheet.letter == letter and sheet.scribe == seat)
}

type Reply<T> = accepted(T) | refused(Refusal)

fn reply_of<T>(attempt: fn() -> T fails Refusal) -> Reply<T> {
  :accepted(attempt() catch refusal { return :refused(refusal) })
}

// The board and the hand, as sent at the start, on a player's turn, and for a look or a rejoin.
pub fn view_keeps_secrets(room: Room, other: Game, viewer: Seat) -> Bool {
  proved require room.game is some(game) and alike_but_for_pages_and_frights(game, other, viewer)

  claim result

  game = room.game else return true
  if not are_drawn_alike(game.book, other.book, room.names(), viewer) { return false }
  proof own_sheets_are_the_same(game.loose, other.loose, viewer)
  room.show_view(viewer) == Room { ..room, game: other }.show_view(viewer)
}

// The reply to `try`, or the reason for refusing it.
pub fn forecast_keeps_secrets(room: Room, other: Game, viewer: Seat, move: Move) -> Bool
    fails nothing {
  proved require room.game is some(game) and alike_but_for_pages_and_frights(game, other, viewer)

  claim result

  game = room.game else return true
  if move is :insert(letter, _) | :refold(letter) {
    proof searches_agree(game, other, viewer, letter, viewer)
  }

  first = reply_of(() => game.forecast(viewer, move))
  second = reply_of(() => other.forecast(viewer, move))
  if first is :accepted(:book(a)) and second is :accepted(:book(b)) {
    prove books_look_alike(a, b, viewer)
    if not are_drawn_alike(a, b, room.names(), viewer) { return false }
  } else {
    prove first == second
  }

  twin = Room { ..room, game: other }
  reply_of(() => room.show_forecast(viewer, move))
    == reply_of(() => twin.show_forecast(viewer, move))
}

// Anyone's move gets the same refusal in both games, or else the same report, unless it casts two
// pages that read differently in each.
pub fn move_keeps_secrets(
  take a: Game,
  take b: Game,
  viewer: Seat,
  mover: Seat,
  move: Move,
) -> ProofOnly<Bool> fails nothing {
  proved require alike_but_for_pages_and_frights(a, b, viewer) and a.has_same_luck(b)

  claim result

  if move is :insert(letter, _) | :refold(letter) {
    proof searches_agree(a, b, viewer, letter, mover)
  }

  spec sheets = a.book.sheets
  spec others = b.book.sheets
  prove every i in 0..sheets.size { sheets[i].letter == others[i].letter }
  first = reply_of(() => a.play(mover, move))
  second = reply_of(() => b.play(mover, move))
  if first is :accepted(:cast(one))
      and second is :accepted(:cast(another))
      and one.spell != another.spell {
    return proof_only(true)
  }

  prove (first is :refused(_)) == (second is :refused(_))
  prove if first is :refused(_) { first == second }
  prove if move is not :cast(_) { first == second }
  if first is :accepted(:cast(one)) and second is :accepted(:cast(another)) {
    prove one.opening == another.opening
    prove one.hits == another.hits
    prove (one.fright is none) == (another.fright is none)
    prove if one.fright is some(x) and another.fright is some(y) {
      x.from == y.from and x.to == y.to
    }

    prove if one.fright is some(x) { x.letter == sheets[x.from].letter }
    prove if another.fright is some(y) { y.letter == others[y.from].letter }
    prove one.fright == another.fright
  }

  proof_only(first == second)
}

// The two games may also differ in the hoard below its top three.
spec fn alike_but_for_pages_frights_and_buried(a: Game, b: Game, viewer: Seat) -> Bool {
  books_look_alike(a.book, b.book, viewer)
    and sheets_look_alike(a.loose, b.loose, viewer)
    and a.fortunes.players == b.fortunes.players
    and a.fortunes.treasury.looks_like(b.fortunes.treasury)
    and identical(a.fortunes.warded, b.fortunes.warded)
    and a.turns_taken == b.turns_taken
}

// **A computer never cheats.** Given the same luck of its own, it makes the same move in both.
pub fn computer_never_cheats(level: Level, a: Game, b: Game, seed: u64) -> Bool {
  proved require alike_but_for_pages_frights_and_buried(a, b, a.current_seat())

  claim result

  first = a.masked(a.current_seat())
  second = b.masked(b.current_seat())
  prove identical(first.book, second.book)
  prove identical(first.loose, second.loose)
  prove identical(first.fortunes, second.fortunes)
  prove identical(first, second)
  computer.choose(level, a, seed) == computer.choose(level, b, seed)
}
