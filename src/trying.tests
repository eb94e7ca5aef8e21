// Players try casts, in games that are laid out by hand and in random ones.
import random
import ./book { Spell }
import ./command { Name }
import ./game { Game }
import ./lobby { Lobby, empty_lobby, set_game_of_room }
import ./magic { Fortunes, PlayerCount }
import ./page { Effect, Seat, Target }
import ./room { ClientId }
import ./screen
import ./testing/guests { start_game, type_with_rollback }
import ./testing/layouts { all_but, book_of, lay_out }
import ./testing/positions { lookalike, random_positions }
import ./treasury { Treasure, Treasury, holding, with_top }

const names: List<Name> = ["ann", "bob", "cy", "di"]
const ann = 0
const bob = 1

// A room whose order of play is that of `names`.
type Den { lobby: Lobby, clients: List<ClientId> }

fn Den.new(game: Game) -> Den {
  players = names[..game.fortunes.players]
  var lobby = empty_lobby()
  guests = start_game(edit lobby, "den", players, order: players.join(", "))
  set_game_of_room(edit lobby, "den", game)
  Den { lobby, clients: guests.map(guest => guest.client) }
}

// Returns what each seat is sent.
fn Den.enter(edit self, seat: Seat, line: Str) -> List<Text> {
  type_with_rollback(edit @lobby, @clients[seat], line)
  @clients.map(client => @lobby.take_output(client).text)
}

fn Den.boards(edit self) -> List<Text> {
  List.filled_by(@clients.size, seat => @enter(seat, "look")[seat])
}

// Returns the reply, and checks that nobody else is sent anything or sees any change.
fn Den.try_cast(edit self, seat: Seat, opening: Int) -> Text {
  before = @boards()
  sent = @enter(seat, "try cast {opening}")
  for other, text in sent { expect other == seat or text == "" }
  expect @boards() == before
  sent[seat]
}

// The two pages of an opening, as that seat's board has them.
fn Den.row(edit self, seat: Seat, opening: Int) -> Text {
  for row in @boards()[seat].lines().map(line => line.words().list()) {
    if row is [number, _, _, left, "|", right, ..] and number == "{opening}" {
      return "{left} | {right}"
    }
  }

  panic("the board has no opening {opening}")
}

const usual_top: List<Treasure> = [:thimble, :slipper, :key]

fn ladder_and_pearl() -> Fortunes {
  Fortunes(2, with_top(holding([[:ladder], [:pearl]]), usual_top))
}

test "a tried gift is told to the asker alone, and can then be cast" {
  var den = Den(lay_out(book_of([ann, ann], [(:caster, :gift)]), ladder_and_pearl()))
  expect den.row(ann, 1) == "caster* | gift*"
  expect den.try_cast(ann, 1) == """
    If you did that:
    ann opens the book at 1: caster | gift
      ann receives the Moon Thimble (1).
    Scores: ann 6 (+3), bob 5.

    """

  expect den.enter(ann, "cast 1")[bob].contains("\n  ann  6  ")
}

test "a strong spell can be tried again and again, and no sheet moves" {
  // Bob's page at opening 3 was opened while his sheet was at the center.
  var book = book_of([ann, bob], [(:caster, :bounty)], opened: [2])
  book.move(1, 0)
  var den = Den(lay_out(book, ladder_and_pearl()))
  expect den.row(ann, 3) == "caster* | BOUNTY"
  var untried = copy den
  for _ in 0..5 {
    expect den.try_cast(ann, 3) == """
      If you did that:
      ann opens the book at 3: caster | BOUNTY
        ann receives the Moon Thimble (1).
        ann receives the Ember Slipper (2).
        The book would shriek, and a sheet would bolt.
      Scores: ann 8 (+5), bob 5.

      """
  }

  expect den.enter(ann, "cast 3") == untried.enter(ann, "cast 3")
}

fn den_with_open_filch(fortunes: Fortunes) -> Den {
  Den(lay_out(book_of([ann, ann, ann], [(:next, :filch)], opened: [4]), fortunes))
}

test "a cast that's tried out of turn has the asker as its caster" {
  var den = den_with_open_filch(ladder_and_pearl())
  expect den.row(bob, 4) == "next | filch"
  expect den.try_cast(bob, 4) == """
    If you did that:
    bob opens the book at 4: next | filch
      bob takes the Moon Ladder (3) from ann.
    Scores: ann 0 (-3), bob 8 (+3).

    """

  expect den.boards()[ann].contains("Your turn")
}

test "a ward that a tried spell would shatter is kept" {
  var fortunes = ladder_and_pearl()
  _ = fortunes.resolve(Spell { target: :caster, effect: :ward, scribe: ann }, ann)
  var den = den_with_open_filch(fortunes)
  expect den.try_cast(bob, 4) == """
    If you did that:
    bob opens the book at 4: next | filch
      ann's ward takes the blow, and shatters.
    Scores: ann 3, bob 5.

    """

  expect den.boards()[ann].contains("ann (warded)")
}

test "a try doesn't name a fourth treasure, or the score that it would make" {
  fortunes = Fortunes(3, with_top(holding([]), usual_top))
  var den = Den(lay_out(book_of([ann, ann], [(:rivals, :bounty)]), fortunes))
  expect den.row(ann, 2) == "rivals* | BOUNTY*"
  expect den.try_cast(ann, 2) == """
    If you did that:
    ann opens the book at 2: rivals | BOUNTY
      bob receives the Moon Thimble (1).
      bob receives the Ember Slipper (2).
      cy receives the Thorn Key (2).
      cy receives a treasure.
      The book would shriek, and a sheet would bolt.
    Scores: ann 0, bob 3 (+3), cy ?.

    """
}

test "a try says that a cast would empty the hoard, and the game goes on" {
  anns: List<Treasure> = [:thimble, :moth, :ladder, :mirror, :spoon]
  fortunes = Fortunes(2, holding([anns, all_but(anns + [Treasure.egg])]))
  var den = Den(lay_out(book_of([ann, ann], [(:caster, :gift)]), fortunes))
  expect den.try_cast(ann, 1) == """
    If you did that:
    ann opens the book at 1: caster | gift
      ann receives the Ember Egg (5).
    Scores: ann 23 (+7), bob 37.
    That would empty the hoard, and end the game.

    """

  expect den.enter(ann, "refold A")[bob].contains("Your turn")
}

test "a try gives away neither page, if the asker's board hides one or both" {
  var den = Den(lay_out(book_of([ann, bob], [(:caster, :gift)]), ladder_and_pearl()))
  for i, row in ["caster* | ?", "? | ?", "? | gift*"] {
    expect den.row(ann, i + 1) == row
    expect den.try_cast(ann, i + 1) == "! You can only try a cast if you know both of its pages.\n"
  }
}

// ## A plain model. It makes the cast in the real game, and rewords its announcement.

fn plain_reply(game: Game, seat: Seat, number: Int) -> Text {
  // The asker is given the turn, in the first round, so that only the hoard can end the game.
  var after = lay_out(game.book, game.fortunes, turn: seat + 1, loose: game.loose)
  event = after.play(seat, :cast(number)) catch refusal { return "! {refusal.message}\n" }
  opening = game.book.opening(number)
  is_known = (opening.left.is_opened or opening.left.scribe == seat)
    and (opening.right.is_opened or opening.right.scribe == seat)
  if not is_known {
    return "! You can only try a cast if you know both of its pages.\n"
  }

  hoard = game.fortunes.treasury.hoard
  buried = hoard[..max(hoard.size - 3, 0)]
  var reply = "If you did that:\n"
  for line in screen.narration(event, names, seat).lines() {
    if line.contains("shrieks!") {
      reply.add("  The book would shriek, and a sheet would bolt.\n")
    } else if buried.any(treasure => line.contains(treasure.title)) {
      reply.add("{line.cut_text(" the ").0} a treasure.\n")
    } else {
      reply.add("{line}\n")
    }
  }

  scores = List.filled_by(game.fortunes.players, each => {
    score = after.fortunes.treasury.score(each)
    rise = score - game.fortunes.treasury.score(each)
    if buried.any(treasure => after.fortunes.treasury.holder(treasure) == each) {
      "{names[each]} ?"
    } else {
      "{names[each]} {score} (+{rise})".replace("+-", "-").replace(" (+0)", "")
    }
  })

  reply.add("Scores: {scores.join(", ")}.\n")
  if after.is_over() { reply.add("That would empty the hoard, and end the game.\n") }
  reply
}

// Every seat tries every opening, in the game and in one that differs in all that's hidden from it.
fn check_tries(game: Game, edit rng: random.Rng) {
  var den = Den(game)
  for seat in 0..game.fortunes.players {
    for version in [game, lookalike(game, seat, edit rng)] {
      set_game_of_room(edit den.lobby, "den", version)
      for number in 0..=game.book.last_opening() + 1 {
        expect den.enter(seat, "try cast {number}")[seat] == plain_reply(game, seat, number)
      }
    }
  }
}

test "in any game, a try tells what the cast would do, and nothing that's hidden" (
  players: PlayerCount,
  seed: u32,
) {
  var rng = random.new(seed)
  for game in rng.sample(random_positions(players, edit rng), 3) { check_tries(game, edit rng) }
}

// Random games seldom get near the bottom of the hoard, so this deals treasures and wards directly.
test "every spell is foretold rightly, however little is left in the hoard" {
  players = each(2, 3, 4)
  var rng = random.new(u64(players))
  for left in [1, 2, 3, 4, 5, 7, 16] {
    var treasury = Treasury(edit rng)
    for _ in left..16 { _ = treasury.award(rng.below(players)) }
    var fortunes = Fortunes(players, treasury)
    _ = fortunes.resolve(Spell { target: :scribe, effect: :ward, scribe: rng.below(players) }, ann)
    for target in Target.all {
      for effect in Effect.all {
        book = book_of([ann, bob], [(target, effect)], opened: [1])
        check_tries(lay_out(book, fortunes), edit rng)
      }
    }
  }
}
