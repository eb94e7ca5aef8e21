// Five people spend an evening at one room, typing in turn and out of it, losing their connections
// and coming back. All that each connection is sent is checked after every step. Who sits where and
// which pages have been opened are taken from what the players are told, and not from the room.
import random
import tasks
import ./command { Name }
import ./game { Game, Move, rewritten }
import ./lobby { Lobby, empty_lobby, game_of_room, set_game_of_room }
import ./magic { PlayerCount }
import ./page { PageId }
import ./screen
import ./testing/guests { Guest, cut_off, type_with_rollback }
import ./testing/positions { random_move }
import ./testing/wording { key_in, move_words, order_in }

const names: List<Name> = ["ann", "bob", "cy", "di", "eve"]

type Step = say(Text) | play(Move) | try_out(Move) | lose_connection | rejoin

type Evening {
  lobby: Lobby,
  guests: List<Guest>,
  seated: Set<Name> = Set(),
  order: List<Name> = [],  // the order of play
  opened: Set<PageId> = Set(),
}

fn Evening.new() -> Evening {
  var lobby = empty_lobby()
  guests = names.map(name => Guest { name, client: lobby.connect() })
  Evening { lobby, guests }
}

fn Evening.game(self) -> Game? { game_of_room(@lobby, "den") }

// Returns what each guest is sent. A rejoin comes from a new connection, and the old one may
// still be open.
fn Evening.take_step(edit self, who: Int, step: Step) -> List<Text> {
  Guest { client, key, .. } = @guests[who]
  match step {
    :say(line) => type_with_rollback(edit @lobby, client, line)
    :play(move) => type_with_rollback(edit @lobby, client, move_words(move))
    :try_out(move) => type_with_rollback(edit @lobby, client, "try {move_words(move)}")
    :lose_connection => {
      cut_off(edit @lobby, client)
      @guests[who].client = @lobby.connect()
    }
    :rejoin => {
      @guests[who].client = @lobby.connect()
      type_with_rollback(edit @lobby, @guests[who].client, "rejoin den {key}")
      expect @lobby.take_output(client).text is "" | "You have rejoined on another connection.\n"
      cut_off(edit @lobby, client)
    }
  }

  @guests.map(guest => @lobby.take_output(guest.client).text)
}

// Takes a step, and checks what everyone is sent.
fn Evening.check_step(edit self, who: Int, step: Step, edit rng: random.Rng) {
  before = copy self
  earlier_draws = Random.bytes.calls.size
  sent = @take_step(who, step)
  draws = Random.bytes.calls[earlier_draws..].filter_map(call => call.result)
  @take_notes(before, who, step, sent[who])
  if step is :play(move) { @check_report(before, who, move, sent) }
  for viewer, guest in @guests {
    text = sent[viewer]
    expect @guests.all(other => other == guest or other.key == "" or not text.contains(other.key))
    if viewer != who and (not @seated.has(guest.name) or sent[who].starts_with("! ")) {
      expect text == ""
    }

    if text == "" { continue }

    @check_view(guest, text, if viewer == who { step } else { none })

    // Take the step again, with the same random bytes for any new key, but with other words on
    // every page that this guest shouldn't know.
    game = before.game() else continue
    var twin = copy before
    secrets = @secrets_from(guest, game)
    set_game_of_room(
      edit twin.lobby,
      "den",
      rewritten(game, rng.between(1, 5), id => secrets.has(id)),
    )
    for bytes in draws { Random.bytes.answer_next(bytes) }
    expect twin.take_step(who, step)[viewer] == text
  }
}

// Follows the room from what the guest who took a step was told.
fn Evening.take_notes(edit self, before: Evening, who: Int, step: Step, reply: Str) {
  name = names[who]
  if key_in(reply) is some(key) {
    @guests[who].key = key
    @seated.add(name)
  }

  if step is :rejoin | :lose_connection or reply.starts_with("You have left") {
    @seated.swap_remove(name)
  }

  if step is :rejoin and reply.starts_with("{name} is back.") { @seated.add(name) }
  if order_in(reply) is some(order) {
    @order = order
    @opened = Set()
  }

  if step is :play(:cast(number)) and reply.contains("opens the book") {
    opening = (before.game() else panic("a cast needs a game")).book.opening(number)
    @opened.extend([opening.left.id, opening.right.id])
  }
}

// A move that the game allows is accepted, and everyone at the table is told of it and of any win.
fn Evening.check_report(self, before: Evening, who: Int, move: Move, sent: [Text]) {
  var game = before.game() else return
  if not @seated.has(names[who]) {
    expect sent[who].starts_with("! ")
    return
  }

  seat = @order.find(@guests[who].name) else panic("a seated guest is playing")
  event = game.play(seat, move) catch _ {
    expect sent[who].starts_with("! ")
    return
  }

  for viewer, guest in @guests {
    if not @seated.has(guest.name) { continue }
    expect sent[viewer].starts_with(screen.narration(event, @order, seat))
    expect sent[viewer].contains(screen.ending(game.fortunes, @order)) == (@game() is none)
  }
}

// The sheets are dealt around the table, so a sheet's letter says whose it is.
fn Evening.secrets_from(self, guest: Guest, game: Game) -> Set<PageId> {
  var secrets = Set<PageId>()
  for sheet in game.book.sheets + game.loose {
    if @order[(Int(sheet.letter) - 'A') % @order.size] == guest.name { continue }
    for number in 1..=4 {
      id = PageId { sheet: sheet.letter, number }
      if not @opened.has(id) { secrets.add(id) }
    }
  }

  secrets
}

// A guest is shown the book when they should be, and as their own seat knows it.
fn Evening.check_view(self, guest: Guest, text: Str, own_step: Step?) {
  if text.starts_with("! ") {
    expect text.lines().size == 1 and own_step is not none
    return
  }

  game = @game() else return
  seat = @order.find(guest.name) else panic("{guest.name} isn't playing, and was sent {text}")
  mover = @order[game.turns_taken % @order.size]
  prompt: Text = if mover == guest.name {
    "Your turn: insert SHEET DEPTH, refold SHEET or cast OPENING.\n"
  } else {
    "Waiting for {mover}.\n"
  }

  view = screen.board(game, @order, seat) + prompt
  if own_step is some(:try_out(:cast(opening))) {
    words = screen.forecast_words(:cast(opening, game.forecast_cast(seat, opening)), @order, seat)
    expect text == words and text.starts_with("If you did that:\n")
  } else if own_step is some(:try_out(move)) {
    :book(book) = game.forecast(seat, move) else panic("it isn't a cast")
    expect text == "If you did that:\n" + screen.pages(book, @order, seat)
  } else if own_step == :say("look") {
    expect text == view
  } else if own_step == :rejoin {
    expect text == "{guest.name} is back.\n{view}"
  } else if text.contains("The candle is lit") {
    expect text == "The candle is lit. The order of play is {@order.join(", ")}.\n{view}"
  } else if text.contains("Your turn") {
    expect text.ends_with(view) and text.count("The book, from") == 1
  } else {
    expect not text.contains("The book, from") and not text.contains("Your hand")
  }
}

// Mostly the player whose turn it is makes a move, so that the game gets to its end.
fn Evening.random_step(self, game: Game, edit rng: random.Rng) -> (Int, Step) {
  mover = names.find(@order[game.current_seat()]) else panic("the mover is a guest")
  who = match rng.below(8) {
    0..=2 => mover
    3..=6 => rng.below(@order.size)
    else => rng.below(names.size)
  }

  if not @seated.has(names[who]) and rng.below(2) == 0 { return (who, :rejoin) }
  step: Step = match rng.below(200) {
    0 => :say("leave")
    1..=10 => :lose_connection
    11..=20 => :rejoin
    21..=30 => :say("look")
    31..=40 => :say("skip")
    41..=45 => :say("join den {names[who]}")
    46..=50 => :say("start")
    51..=70 => :try_out(random_move(game, edit rng))
    71..=80 => :try_out(:refold('A'))  // This one is never refused.
    else => :play(random_move(game, edit rng))
  }

  (who, step)
}

test "over a whole game, each connection is sent its own view and nobody's secrets" (
  players: PlayerCount,
  seed: u32,
) {
  set_time_limit(120s)
  var evening = Evening(), rng = random.new(seed)
  for who in 0..players {
    evening.check_step(who, :say("join den {names[who]}"), edit rng)
  }

  evening.check_step(rng.below(players), :say("start"), edit rng)
  expect evening.order.size == players

  var steps = 0
  while evening.game() is some(game) {
    (who, step) = evening.random_step(game, edit rng)
    evening.check_step(who, step, edit rng)
    if rng.below(10) == 0 { _ = tasks.sleep(2m) }
    steps += 1
    expect steps < 2000
  }
}

test "joining a room whose deserted game has expired gives away nothing of that game" {
  var evening = Evening(), rng = random.new(0)
  for who in 0..2 {
    evening.check_step(who, :say("join den {names[who]}"), edit rng)
  }

  evening.check_step(0, :say("start"), edit rng)
  for who in 0..2 { evening.check_step(who, :lose_connection, edit rng) }
  _ = tasks.sleep(10m)
  evening.check_step(1, :say("join den bob"), edit rng)
  expect evening.game() is none and evening.seated.has("bob")
}
