import ./magic { Fortunes, PlayerCount }
import ./page { Effect, Target }
import ./testing/layouts { book_of, lay_out }
import ./testing/positions { accepted_moves, random_positions }
import ./treasury { Treasure, holding, with_top }

fn times_chosen(game: Game, tries: Int) -> Map<Move, Int> {
  var times = Map<Move, Int>(), rng = random.new(1)
  known = game.masked(game.current_seat())
  for _ in 0..tries { times.increment(choose(known, edit rng)) }
  times
}

test "it makes the sure cast that raises its lead most, at the lowest opening of equal ones" {
  fortunes = Fortunes(2, with_top(holding([[:ladder], [:pearl]]), [:thimble, :slipper, :crown]))
  spells: List<(Target, Effect)> = [
    (:caster, :gift),
    (:next, :plunder),
    (:caster, :bounty),
    (:next, :filch),
    (:caster, :gift),
    (:next, :filch),
    (:caster, :gift),
  ]

  game = lay_out(book_of([1, 1, 1, 1], spells, opened: [1, 3, 4, 6]), fortunes)
  expect [1, 2, 3, 4, 6].map(number => sure_rise(game, :cast(number))) == [3, none, 5, 10, 10]
  expect times_chosen(game, 20).keys() == [:cast(4)]
}

test "it passes over a better spell on pages that it doesn't know" {
  fortunes = Fortunes(2, holding([[:ladder], [:pearl, :spoon]]))
  spells: List<(Target, Effect)> = [(:next, :fumble), (:next, :plunder), (:next, :filch)]
  hidden = lay_out(book_of([1, 1], spells, opened: [1, 3]), fortunes)
  shown = lay_out(book_of([1, 1], spells, opened: [1, 2, 3]), fortunes)
  expect times_chosen(hidden, 20).keys() == [:cast(3)]
  expect times_chosen(shown, 20).keys() == [:cast(2)]
}

// Each of the other moves is due 500 times, give or take 22.
test "it never makes a sure cast that lowers its lead, and is as likely to make any other move" {
  spells: List<(Target, Effect)> = [(:next, :gift), (:rivals, :bounty), (:caster, :gift)]
  game = lay_out(book_of([1, 1], spells, opened: [1, 2]), Fortunes(3, holding([])))
  others = accepted_moves(game).filter(move => move != :cast(1))
  times = times_chosen(game, 500 * others.size)
  expect Set.of(times.keys()) == Set.of(others) and times.has(:cast(2))
  expect times.all((_, count) => 400 <= count <= 600)
}

test "a spell is sure if it hands out three treasures, or the last three of the hoard" {
  spells: List<(Target, Effect)> = [(:leader, :gift), (:rivals, :bounty), (:caster, :gift)]
  book = book_of([1, 1], spells, opened: [1, 2])
  expect sure_rise(lay_out(book, Fortunes(3, holding([]))), :cast(1)) == 2
  expect sure_rise(lay_out(book, Fortunes(4, holding([]))), :cast(1)) is none

  late = Fortunes(3, holding([copy Treasure.all[..13]]))
  expect sure_rise(lay_out(book, late), :cast(2)) == -10
}

// ## A model, from NOTES.md. It makes each cast in the real game, and looks at what came of it.

fn plain_lead(game: Game, seat: Int) -> Int {
  var scores = List.filled_by(game.fortunes.players, each => game.fortunes.treasury.score(each))
  own = scores.remove(seat)
  own - (scores.max() else panic("there's a rival"))
}

fn allowed_choices(game: Game) -> List<Move> {
  seat = game.current_seat()
  hoard = game.fortunes.treasury.hoard
  var best: Move? = none, best_rise = 0, choices = List<Move>()
  for move in accepted_moves(game) {
    var after = copy game, rise = 0
    _ = after.play(seat, move)
    if move is :cast(number) {
      opening = game.book.opening(number)
      is_known = (opening.left.is_opened or opening.left.scribe == seat)
        and (opening.right.is_opened or opening.right.scribe == seat)
      is_dug_into = hoard[..max(hoard.size - 3, 0)].any(
        treasure => after.fortunes.treasury.holder(treasure) is not none
      )
      if is_known and not is_dug_into { rise = plain_lead(after, seat) - plain_lead(game, seat) }
    }

    if rise >= 0 { choices.push(move) }
    if rise > best_rise {
      best = move
      best_rise = rise
    }
  }

  if best is some(move) { [move] } else { choices }
}

test "in any game, its choices are exactly those that the notes allow" (
  players: PlayerCount,
  seed: u32,
) {
  set_time_limit(120s)
  var rng = random.new(seed)
  for game in rng.sample(random_positions(players, edit rng), 3) {
    allowed = allowed_choices(game)
    expect Set.of(times_chosen(game, 25 * allowed.size).keys()) == Set.of(allowed)
  }
}
