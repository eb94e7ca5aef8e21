// One game, from the deal to its end: whose turn it is, which moves are allowed, and what they do.
part true_forecasts

import random
import ./book { Book, Spell }
import ./deck
import ./forecast { CastForecast, Forecast }
import ./magic { Fortunes, Hit, PlayerCount }
import ./page { PageId, Seat }
import ./refusal { Refusal }
import ./sheet { Sheet }
import ./spell_rules
import ./treasury { Treasure, Treasury }

pub const max_turns = 36  // Two, three or four players can share these equally.

pub type Game {
  pub readonly book: Book,
  pub readonly loose: List<Sheet>,  // the sheets that are still in their scribes' hands
  pub readonly fortunes: Fortunes,
  pub readonly turns_taken: Int = 0,
  rng: random.Rng,
}
  claim @book.sheets.size >= 2 and @book.sheets.size + @loose.size == 12
  claim 0 <= @turns_taken <= max_turns

  // **No sheet is lost or copied.** Each of A to L is in the book or in a hand, once.
  claim every i in 0..12 { copies_of(@book.sheets, i) + copies_of(@loose, i) == 1 }

spec fn copies_of(sheets: [Sheet], i: Int) -> Int {
  sheets.count(sheet => Int(sheet.letter) == 'A' + i)
}

// Each player's first sheet starts in the book. Seat 0 moves first.
pub fn Game.new(players: PlayerCount, seed: u64) -> Game {
  // **The deal.** The sheets go around the table, and every page starts as its scribe's secret.
  claim result.book.sheets.size == players and result.fortunes.players == players
  claim every i, sheet in result.book.sheets + result.loose {
    sheet.scribe == i % players and sheet.is_unopened()
  }

  claim result.turns_taken == 0
    and result.book.spent.is_empty()
    and result.fortunes.warded.is_empty()
  claim every treasure: Treasure { result.fortunes.treasury.holder(treasure) is none }

  var rng = random.new(seed)
  sheets = deck.deal(players, edit rng)
  fortunes = Fortunes(players, Treasury(edit rng))
  Game { book: Book(copy sheets[..players]), loose: copy sheets[players..], fortunes, rng }
}

// The game as one seat knows it. The pages that they can't read, the order of the hoard below its
// top and the frights to come are replaced by fillers, which are the same whatever the truth is.
pub fn Game.masked(self, viewer: Seat) -> Game {
  claim every move: Move { could_be_typed(result, move) == could_be_typed(self, move) }

  Game {
    book: @book.masked(viewer),
    loose: @loose.map(sheet => sheet.masked(viewer)),
    fortunes: @fortunes.masked(),
    turns_taken: @turns_taken,
    rng: random.new(0),
  }
}

pub spec fn Game.has_same_luck(self, other: Game) -> Bool { identical(@rng, other.rng) }

pub fn Game.current_seat(self) -> Seat { @turns_taken % @fortunes.players }

pub fn Game.is_over(self) -> Bool {
  claim result == every seat: Seat { not is_turn_of(self, seat) }

  @turns_taken == max_turns or @fortunes.treasury.hoard.is_empty()
}

// The cover has depth 0. A pass is for a player who isn't there to move.
pub type Move = insert(letter: Char, depth: Int) | refold(letter: Char) | cast(opening: Int) | pass

// What everyone is told about a move.
pub type Event =
  | inserted(letter: Char, depth: Int)
  | refolded(letter: Char)
  | cast(Casting)
  | passed

pub data Casting { opening: Int, spell: Spell, hits: List<Hit>, fright: Fright? }
pub data Fright { letter: Char, from: Int, to: Int }

// All that a person could do on this turn, with the casts in the order of their openings.
pub fn Game.possible_moves(self) -> List<Move> {
  claim every move in result { could_be_typed(self, move) }
  claim every move: Move {
    if could_be_typed(self, move) { result.has(move) }
  }

  var moves = List<Move>()
  for at, sheet in @loose {
    invariant every held in @loose[..at] {
      every depth in 0..=@book.sheets.size {
        held.scribe != @current_seat() or moves.has(:insert(held.letter, depth))
      }
    }

    if sheet.scribe != @current_seat() { continue }
    spec earlier = moves
    for depth in 0..@book.sheets.size + 1 {
      invariant every move in earlier { moves.has(move) }
      invariant every done in 0..depth { moves.has(:insert(sheet.letter, done)) }

      moves.push(:insert(sheet.letter, depth))
    }
  }

  for at, sheet in @book.sheets {
    invariant every done in @book.sheets[..at] { moves.has(:refold(done.letter)) }

    moves.push(:refold(sheet.letter))
  }

  spec others = moves
  for opening in 1..@book.last_opening() + 1 {
    invariant every move in others { moves.has(move) }
    invariant every done in 1..opening { @book.is_spent(done) or moves.has(:cast(done)) }

    if not @book.is_spent(opening) { moves.push(:cast(opening)) }
  }

  prove every letter: Char {
    every depth: Int {
      if could_be_typed(self, :insert(letter, depth)) { moves.has(:insert(letter, depth)) }
    }
  }

  moves
}

pub fn Game.play(edit self, seat: Seat, move: Move) -> Event fails Refusal {
  // **Turns.** A move is accepted exactly when it's fair, and a refused move changes nothing.
  claim succeeds == (is_turn_of(old self, seat) and is_possible(old self, seat, move))
  claim if succeeds { @turns_taken == old @turns_taken + 1 }
  claim @fortunes.players == old @fortunes.players
  claim if fails { identical(self, old self) }

  // **Sheets.** Each move does its one thing to the binding, and that's what's announced.
  claim if succeeds and move is :insert(letter, depth) {
    result == :inserted(letter, depth) and is_insert(old self, self, seat, letter, depth)
  }

  claim if succeeds and move is :refold(letter) {
    result == :refolded(letter) and is_refold(old self, self, letter)
  }

  claim if succeeds and move is :cast(opening) {
    result is :cast(casting) and is_cast(old self, self, opening, casting)
  }

  claim if move is :pass { @book == old @book and @loose == old @loose }
  claim if succeeds and move is :pass { result is :passed }

  // **Spent pages.** A pair is spent by being cast and in no other way, and then it stays spent.
  claim if succeeds and move is :cast(opening) {
    @book.spent == old @book.spent + [pair_at(old @book, opening)]
  } else {
    @book.spent == old @book.spent
  }

  // **Treasures.** Only a spell moves one. It does what its pages say, and what the players are
  // told.
  claim if move is not :cast(_) { identical(@fortunes, old @fortunes) }
  claim if succeeds and result is :cast(casting) {
    Casting { spell, hits, .. } = casting
    spell_rules.are_due(old @fortunes, spell, seat, hits)
      and spell_rules.is_whole_truth(old @fortunes, @fortunes, seat, hits)
      and @fortunes.treasury.hoard
        == spell_rules.hoard_after(old @fortunes.treasury.hoard, spell.effect, hits)
  }

  claim if succeeds and result is :cast(casting) {
    spell_rules.spares_bystanders(old @fortunes, @fortunes, casting.spell, seat)
      and spell_rules.enriches_rightly(old @fortunes, @fortunes, casting.spell, seat)
      and spell_rules.limits_losses(old @fortunes, @fortunes)
  }

  if @is_over() { fail Refusal.no_game }
  if seat != @current_seat() { fail Refusal.not_your_turn }
  event = match move {
    :insert(letter, depth) => @insert(seat, letter, depth)
    :refold(letter) => @refold(letter)
    :cast(opening) => Event.cast(@cast(seat, opening))
    :pass => Event.passed
  }

  @turns_taken += 1
  event
}

// What a move would do if this seat made it now, whoever's turn it is.
pub fn Game.forecast(self, seat: Seat, move: Move) -> Forecast {
  require seat < @fortunes.players

  // Nobody is shown the book as a cast would leave it.
  claim if succeeds { (result is :book(_)) == (move is not :cast(_)) }

  match move {
    :insert(letter, depth) => {
      var trial = copy self
      _ = trial.insert(seat, letter, depth)
      :book(trial.book)
    }
    :refold(letter) => {
      var trial = copy self
      _ = trial.refold(letter)
      :book(trial.book)
    }
    :cast(opening) => :cast(opening, @forecast_cast(seat, opening))
    :pass => :book(@book)
  }
}

// The caster has to know both pages, or trying each opening would read them the whole book.
pub fn Game.forecast_cast(self, caster: Seat, opening: Int) -> CastForecast {
  require caster < @fortunes.players

  // **Tries.** Any cast can be tried by a player who may read both of its pages, and by no other.
  claim succeeds == (is_possible(self, caster, :cast(opening)) and may_read(@book, opening, caster))

  @check_castable(opening)
  spell = @book.opening(opening).spell_seen_by(caster) else fail Refusal.unknown_pages
  CastForecast(@fortunes, spell, caster)
}

fn Game.insert(edit self, seat: Seat, letter: Char, depth: Int) -> Event {
  index = @loose.find_where(sheet => sheet.letter == letter and sheet.scribe == seat)
    else fail Refusal.not_in_hand
  if not (0 <= depth <= @book.sheets.size) { fail Refusal.no_such_depth }
  @book.insert(depth, @loose.remove(index))
  :inserted(letter, depth)
}

fn Game.refold(edit self, letter: Char) -> Event {
  depth = @book.sheets.find_where(sheet => sheet.letter == letter) else fail Refusal.not_in_book
  @book.refold(depth)
  :refolded(letter)
}

fn Game.check_castable(self, opening: Int) {
  if not @book.has_opening(opening) { fail Refusal.no_such_opening }
  if @book.is_spent(opening) { fail Refusal.spent }
}

fn Game.cast(edit self, caster: Seat, opening: Int) -> Casting {
  @check_castable(opening)
  spell = @book.open(opening)
  hits = @fortunes.resolve(spell, caster)
  fright = if spell.effect.is_strong { @frighten() } else { none }
  Casting { opening, spell, hits, fright }
}

// A random sheet bolts to any depth but its own.
fn Game.frighten(edit self) -> Fright {
  from = @rng.below(@book.sheets.size)
  roll = @rng.below(@book.sheets.size - 1)
  to = if roll < from { roll } else { roll + 1 }
  @book.move(from, to)
  Fright { letter: @book.sheets[to].letter, from, to }
}

// ## Which moves are fair

spec fn is_turn_of(game: Game, seat: Seat) -> Bool {
  game.turns_taken < 36
    and game.fortunes.treasury.hoard.size > 0
    and seat == game.turns_taken % game.fortunes.players
}

spec fn pair_at(book: Book, number: Int) -> (PageId, PageId) {
  require 0 < number < 2 * book.sheets.size

  (book.opening(number).left.id, book.opening(number).right.id)
}

spec fn is_possible(game: Game, seat: Seat, move: Move) -> Bool {
  sheets = game.book.sheets
  match move {
    :insert(letter, depth) => 0 <= depth <= sheets.size
      and game.loose.any(sheet => sheet.letter == letter and sheet.scribe == seat)
    :refold(letter) => sheets.any(sheet => sheet.letter == letter)
    :cast(opening) =>
      0 < opening < 2 * sheets.size and not game.book.spent.has(pair_at(game.book, opening))
    :pass => true
  }
}

pub spec fn may_read(book: Book, number: Int, seat: Seat) -> Bool {
  require 0 < number < 2 * book.sheets.size

  opening = book.opening(number)
  (opening.left.is_opened or opening.left.scribe == seat)
    and (opening.right.is_opened or opening.right.scribe == seat)
}

// Whether a person whose turn it was could make the move. Nobody can ask to pass.
pub spec fn could_be_typed(game: Game, move: Move) -> Bool {
  move is not :pass and is_possible(game, game.current_seat(), move)
}

// ## What each move should do

// One of the player's own sheets goes, whole, from their hand into the nest.
spec fn is_insert(before: Game, after: Game, seat: Seat, letter: Char, depth: Int) -> Bool {
  0 <= depth <= before.book.sheets.size and any index in 0..before.loose.size {
    sheet = before.loose[index]
    sheet.letter == letter
      and sheet.scribe == seat
      and after.loose == book.without(before.loose, index)
      and after.book.sheets == before.book.sheets[..depth] + [sheet] + before.book.sheets[depth..]
  }
}

// One sheet is turned inside out where it lies.
spec fn is_refold(before: Game, after: Game, letter: Char) -> Bool {
  sheets = before.book.sheets
  after.loose == before.loose and any depth in 0..sheets.size {
    sheets[depth].letter == letter
      and after.book.sheets == sheets[..depth] + [sheets[depth].inside_out()] + sheets[depth + 1..]
  }
}

// The spell is read from the facing pages, and only they are opened. Then one sheet changes its
// depth if the spell is strong, and none does if it isn't.
spec fn is_cast(before: Game, after: Game, opening: Int, casting: Casting) -> Bool {
  sheets = after.book.sheets
  0 < opening < 2 * before.book.sheets.size
    and casting.opening == opening
    and casting.spell == before.book.opening(opening).spell()
    and after.loose == before.loose
    and if casting.fright is some(Fright { letter, from, to }) {
      casting.spell.effect is :bounty | :curse | :plunder
        and from != to
        and 0 <= from < sheets.size
        and 0 <= to < sheets.size
        and sheets[to].letter == letter
        and book.is_opened_at(before.book.sheets, book.moved(sheets, to, from), opening)
    } else {
      casting.spell.effect is :gift | :ward | :fumble | :filch
        and book.is_opened_at(before.book.sheets, sheets, opening)
    }
}
