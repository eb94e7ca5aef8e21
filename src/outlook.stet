// The hard computer's guesswork. It rates a move by what it gains now, what it leaves for the
// others to cast, and what it sets up for its own next turn. A page that it can't read might be any
// of those that it hasn't seen. No rule depends on the ratings but the share of games that it wins.
import ./book { Book, Opening, Spell }
import ./deck { copies_of_effect, copies_of_target }
import ./game { Game, Move, max_turns }
import ./magic { Fortunes }
import ./page { Effect, Seat, Target }

const ward_worth = 1.0
const setup_weight = 0.6  // A spell that's left for the next turn may be gone by then.

// An opening as far as the computer can read it, and who would cast it.
data Guess { caster: Seat, target: Target?, effect: Effect?, scribe: Seat }

// What the computer has worked out on this turn.
pub type Outlook {
  seat: Seat,
  fortunes: Fortunes,
  turns_left: Int,  // after this one
  unseen_targets: List<Target>,
  unseen_effects: List<Effect>,
  gains: Map<Guess, F64> = Map(),
}

pub fn Outlook.new(game: Game) -> Outlook {
  seat = game.current_seat()
  faces = (game.book.sheets + game.loose).flat_map(sheet => [sheet.outside, sheet.inside])
  Outlook {
    seat,
    fortunes: game.fortunes,
    turns_left: max_turns - game.turns_taken - 1,
    unseen_targets: unseen(
      Target.all,
      copies_of_target,
      faces.filter_map(face => face.left.seen_by(seat)),
    ),
    unseen_effects: unseen(
      Effect.all,
      copies_of_effect,
      faces.filter_map(face => face.right.seen_by(seat)),
    ),
  }
}

// The rest of the deck, whose makeup `rules` tells everyone.
fn unseen<Words: Copy + Equal>(
  kinds: [Words],
  copies_of: fn(Words) -> Int,
  seen: [Words],
) -> List<Words> {
  kinds.flat_map(kind => List.filled(copies_of(kind) - seen.count(words => words == kind), kind))
}

// A higher rating is better for the computer.
pub fn Outlook.rate(edit self, game: Game, move: Move) -> F64 {
  if move is :cast(number) {
    others = unspent(game.book).filter(opening => opening != game.book.opening(number))
    return @gain(@guess(game.book.opening(number), @seat)) + @prospects(others)
  }

  forecast = game.forecast(@seat, move) catch _ { panic("the move is possible") }
  :book(book) = forecast else panic("it isn't a cast")
  @prospects(unspent(book))
}

fn unspent(book: Book) -> List<Opening> {
  numbers = List.filled_by(book.last_opening(), i => i + 1)
  numbers.filter(number => not book.is_spent(number)).map(number => book.opening(number))
}

// What the next round should bring, if these openings are left. Each rival in turn casts the one
// that hurts most, of those that they know, and then the computer takes the best of the rest.
fn Outlook.prospects(edit self, take openings: List<Opening>) -> F64 {
  players = @fortunes.players
  var total = 0.0
  for ahead in 1..=min(players, @turns_left) {
    caster: Seat = (@seat + ahead) % players
    gains = openings.map(opening => if caster == @seat or knows(caster, opening) {
      @gain(@guess(opening, caster))
    } else {
      0.0
    })

    if caster == @seat {
      total += setup_weight * max(gains.max() else 0.0, 0.0)
    } else if gains.find_min_by(gain => gain) is some(worst) and gains[worst] < 0.0 {
      total += gains[worst]
      _ = openings.remove(worst)
    }
  }

  total
}

// Everyone can tell who knows a page, from whose it is and whether it has been opened.
fn knows(seat: Seat, opening: Opening) -> Bool {
  (opening.left.is_opened or opening.left.scribe == seat)
    and (opening.right.is_opened or opening.right.scribe == seat)
}

fn Outlook.guess(self, opening: Opening, caster: Seat) -> Guess {
  Guess {
    caster,
    target: opening.left.seen_by(@seat),
    effect: opening.right.seen_by(@seat),
    scribe: opening.left.scribe,
  }
}

// What the computer gains by the cast, on average over what its unread pages might say.
// allow(may-not-terminate): each call of itself fills in one of the guess's two pages
fn Outlook.gain(edit self, guess: Guess) -> F64 {
  if @gains.get(guess) is some(known) { return known }
  gain = match (guess.target, guess.effect) {
    (none, _) => mean((copy @unseen_targets).map(target => @gain(Guess { ..guess, target })))
    (_, none) => mean((copy @unseen_effects).map(effect => @gain(Guess { ..guess, effect })))
    (some(target), some(effect)) =>
      @spell_gain(Spell { target, effect, scribe: guess.scribe }, guess.caster)
  }

  @gains[guess] = gain
  gain
}

// A rival is taken to cast only what raises their own lead.
fn Outlook.spell_gain(self, spell: Spell, caster: Seat) -> F64 {
  var after = copy @fortunes
  _ = after.resolve(spell, caster)
  if caster != @seat and after.lead(caster) <= @fortunes.lead(caster) { return 0.0 }
  standing(after, @seat) - standing(@fortunes, @seat)
}

// How far ahead a seat is. The best rival matters most, but any other may overtake them.
fn standing(fortunes: Fortunes, seat: Seat) -> F64 {
  var worths = List.filled_by(
    fortunes.players,
    each => F64(fortunes.treasury.score(each))
      + if fortunes.warded.has(each) { ward_worth } else { 0.0 },
  )
  own = worths.remove(seat)
  own - ((worths.max() else panic("there's a rival")) + mean(worths)) / 2.0
}

fn mean(values: [F64]) -> F64 { values.sum() / F64(values.size) }
