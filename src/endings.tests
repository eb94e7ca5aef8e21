// How computers play when a move could end the game.
import random
import ./computer { Level, choose }
import ./game { Game, Move }
import ./magic { Fortunes, PlayerCount, with_wards }
import ./page { Effect, Seat, Target }
import ./testing/layouts { Written, all_but, dealt_around, far_behind, lay_out }
import ./testing/positions { lookalike, random_positions }
import ./treasury { Treasure, holding, with_top }

fn scores(game: Game) -> List<Int> {
  List.filled_by(game.fortunes.players, seat => game.fortunes.treasury.score(seat))
}

fn played(take game: Game, move: Move) -> Game {
  _ = game.play(game.current_seat(), move)
  game
}

// A computer's move in each of 40 deals, with other luck in each, and what comes of it.
fn choices(level: Level, deal: fn(Int) -> Game) -> List<(Move, Game)> {
  List.filled_by(40, seed => {
    game = deal(seed)
    move = choose(level, game, u64(seed))
    (move, played(game, move))
  })
}

// Rex is first, and leads ann by 34 to 19, with one treasure in the hoard.
fn far_ahead(seed: Int) -> Game {
  anns: List<Treasure> = [:thimble, :moth, :ladder, :slipper, :clock, :comb, :fiddle]
  fortunes = with_wards(Fortunes(2, holding([all_but(anns + [Treasure.spoon]), anns])), [1])
  spells = [
    Written { opening: 1, target: :rivals, effect: :gift },
    Written { opening: 2, target: :caster, effect: :filch },
  ]
  dealt_around(spells, "ABD", 23, fortunes, seed)
}

test "hard gives a rival the last treasure if that wins it the game, and easy doesn't" {
  expect scores(far_ahead(0)) == [34, 19]
  expect choices(:easy, far_ahead).all(((move, _)) => move != :cast(1))
  for (move, after) in choices(:hard, far_ahead) {
    expect move == :cast(1) and after.is_over() and scores(after) == [34, 22]
  }
}

test "hard doesn't take the last treasures if that loses it the game, and easy does" {
  expect scores(far_behind(0)) == [23, 9, 16]
  for (move, after) in choices(:easy, far_behind) {
    expect move == :cast(7) and after.is_over() and scores(after) == [23, 15, 16]
  }

  expect choices(:hard, far_behind).all(((move, _)) => move != :cast(7))
}

// Rex has the last turn, and leads ann by 6 to 5. It knows only the left page of opening 1.
fn just_ahead(seed: Int) -> Game {
  spells = [Written { opening: 1, target: :caster, effect: Effect.all[seed % 7], is_opened: false }]
  dealt_around(spells, "BAC", 36, Fortunes(2, holding([[:pearl], [:mirror, :comb]])), seed)
}

test "on the last turn, hard doesn't stake its lead on a page that it can't read" {
  for (move, after) in choices(:hard, just_ahead) {
    expect move is :insert(_, _) | :refold(_) and after.is_over() and scores(after) == [5, 6]
  }
}

// Rex has the last turn, and trails ann by 5 to 6. It knows only the right page of opening 2.
fn just_behind(seed: Int) -> Game {
  treasury = with_top(holding([[:pearl, :comb], [:ladder, :slipper]]), [:thimble, :egg])
  spells = [
    Written { opening: 1, target: :caster, effect: :gift },
    Written { opening: 2, target: Target.all[seed % 6], effect: :bounty, is_opened: false },
  ]
  dealt_around(spells, "ACBE", 36, Fortunes(2, treasury), seed)
}

test "on the last turn, hard takes a small sure win over a chance of a large one" {
  expect scores(just_behind(0)) == [6, 5]
  for (move, after) in choices(:hard, just_behind) {
    expect move == :cast(1) and after.is_over() and scores(after) == [6, 8]
  }
}

// The same scores, but rex can't read both pages of any opening.
fn behind_and_unsure(seed: Int) -> Game {
  dealt_around([], "ABC", 36, Fortunes(2, holding([[:pearl, :comb], [:ladder, :slipper]])), seed)
}

test "on the last turn, hard casts blindly if any other move is a sure loss" {
  expect scores(behind_and_unsure(0)) == [6, 5]
  expect choices(:hard, behind_and_unsure).all(((move, _)) => move is :cast(_))
}

// ## A plain model. It makes each move in the real game, and looks at what came of it.

fn is_sure(game: Game, move: Move, after: Game) -> Bool {
  :cast(number) = move else return true
  opening = game.book.opening(number)
  hoard = game.fortunes.treasury.hoard
  (opening.left.is_opened or opening.left.scribe == game.current_seat())
    and (opening.right.is_opened or opening.right.scribe == game.current_seat())
    and hoard[..max(hoard.size - 3, 0)].all(
      treasure => after.fortunes.treasury.holder(treasure) is none
    )
}

// Who would win, if the move is a sure ending.
fn sure_winners(game: Game, move: Move) -> List<Int>? {
  after = played(game, move)
  if not (after.is_over() and is_sure(game, move, after)) { return none }
  final = scores(after)
  List.filled_by(final.size, seat => seat).filter(seat => final[seat] == final.max())
}

// The book of a game that's played at random, with other treasures and wards. Its hoard is nearly
// empty, or it's one of the last two turns, or both.
fn endgame(players: PlayerCount, edit rng: random.Rng) -> Game {
  game = rng.choice(random_positions(players, edit rng)) else panic("a game has a turn")
  turn = if rng.chance(0.5) { rng.between(35, 36) } else { game.turns_taken + 1 }
  hoard_size = rng.between(1, if turn >= 35 and rng.chance(0.5) { 16 } else { 4 })
  var treasures: List<Treasure> = copy Treasure.all, hands = List.filled(players, List<Treasure>())
  rng.shuffle(edit treasures)
  for i, treasure in treasures[hoard_size..] { hands[i % players].push(treasure) }
  rng.shuffle(edit hands)
  wards = List.filled_by(players, seat => Seat(seat)).filter(_ => rng.chance(0.25))
  fortunes = with_wards(Fortunes(players, with_top(holding(hands), treasures[..hoard_size])), wards)
  lay_out(game.book, fortunes, turn, game.loose)
}

test "in any endgame, hard takes a sure win, and makes no sure loss before the last turn" {
  set_time_limit(120s)
  players = each(2, 3, 4)
  var rng = random.new(players), wins = 0, ties = 0, losses = 0
  for _ in 0..600 {
    game = endgame(players, edit rng)
    seat = Int(game.current_seat())
    seed = rng.next()
    move = choose(:hard, game, seed)
    expect choose(:hard, lookalike(game, game.current_seat(), edit rng), seed) == move

    endings = game.possible_moves().filter_map(other => sure_winners(game, other))
    if endings.has([seat]) {
      expect sure_winners(game, move) == [seat]
      wins += 1
    } else if endings.any(winners => winners.has(seat)) {
      ties += 1
    }

    if game.turns_taken < 35 and endings.any(winners => not winners.has(seat)) {
      expect sure_winners(game, move)?.has(seat) != false
      losses += 1
    }
  }

  // Each kind of ending has to come up, or this would show nothing about it.
  expect wins >= 50 and ties >= 5 and losses >= 50
}
