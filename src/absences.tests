// People come and go at one room over many short games. A plain model, written from README.md and
// NOTES.md, keeps track of each key that was ever given out, and says what every rejoin and skip
// should be told.
import random
import tasks
import ./command { Name }
import ./game { Game }
import ./lobby { Lobby, empty_lobby, game_of_room, set_game_of_room }
import ./room { ClientId }
import ./screen
import ./testing/guests { cut_off, reply_with_rollback, type_with_rollback }
import ./testing/positions { random_move }
import ./testing/wording { key_in, order_in }

type Standing = connected(ClientId) | cut_off(since: MonotonicTime) | seatless

data Owed { ending: Text, until: MonotonicTime }

// Whoever holds one key.
data Holder {
  name: Name,
  key: Text,
  standing: Standing,
  rejoined_at: MonotonicTime? = none,
  owed: Owed? = none,
}

type Model {
  lobby: Lobby,
  holders: List<Holder> = [],
  game: Game? = none,
  order: List<Int> = [],  // the holders, in the order of play
  turn_began: MonotonicTime,
  last_departure: MonotonicTime,
}

fn Model.join(edit self) {
  client = @lobby.connect()
  name = Name.of("p{@holders.size}") else panic("that's a name")
  if key_in(reply_with_rollback(edit @lobby, client, "join den {name}")) is some(key) {
    @holders.push(Holder { name, key, standing: :connected(client) })
  }
}

// Puts the new game forward to its last few turns, so that games often end, and with other scores.
fn Model.start(edit self, client: ClientId, edit rng: random.Rng) {
  order = order_in(reply_with_rollback(edit @lobby, client, "start")) else return
  @order =
    order.map(name => @holders.find_where(holder => holder.name == name) else panic("{name}"))
  var game = game_of_room(@lobby, "den") else panic("a game has started")
  turns = rng.between(30, 35)
  while game.turns_taken < turns {
    var next = copy game
    _ = next.play(next.current_seat(), random_move(next, edit rng)) catch _ { continue }
    if next.is_over() { break }
    game = next
  }

  set_game_of_room(edit @lobby, "den", game)
  @game = game
  @turn_began = Clock.monotonic()
}

fn Model.mover(self) -> Int? { @order[try @game?.current_seat()] }

// A refold changes no score, so this does for a move as well as for a pass.
fn Model.end_turn(edit self) {
  edit game = @game else panic("a game is being played")
  _ = game.play(game.current_seat(), :pass)
  @turn_began = Clock.monotonic()
  if game.is_over() {
    @end_game(screen.ending(game.fortunes, @order.map(i => @holders[i].name)))
  }

  if @mover() is some(next) and @holders[next].standing is :seatless { @end_turn() }
}

fn Model.end_game(edit self, ending: Str) {
  for edit holder in @holders {
    if holder.standing is :seatless { continue }
    holder.owed = Owed { ending: ending.trim_start(), until: Clock.monotonic() + 10m }
    if holder.standing is :cut_off(_) { holder.standing = :seatless }
  }

  @game = none
}

fn Model.move(edit self) {
  :connected(client) = @holders[@mover() else return].standing else return
  expect reply_with_rollback(edit @lobby, client, "refold a").contains("refolds sheet A")
  @end_turn()
}

fn Model.leave(edit self, who: Int, client: ClientId) {
  _ = reply_with_rollback(edit @lobby, client, "leave")
  @holders[who].standing = :seatless
  @last_departure = Clock.monotonic()
  if @mover() == who { @end_turn() }
}

fn Model.lose_connection(edit self, who: Int, client: ClientId) {
  cut_off(edit @lobby, client)
  @holders[who].standing = if @game is none { :seatless } else { :cut_off(Clock.monotonic()) }
  @last_departure = Clock.monotonic()
}

fn Model.wait(edit self, time: Duration) {
  _ = tasks.sleep(time)
  is_deserted = not @holders.any(holder => holder.standing is :connected(_))
  if is_deserted and Clock.monotonic() - @last_departure >= 10m {
    @game = none
    for edit holder in @holders { holder.standing = :seatless }
  }
}

fn Model.skip(edit self, who: Int, client: ClientId) {
  mover = @mover() else return
  if mover == who { return }
  now = Clock.monotonic()
  is_slow =
    now - @turn_began >= 3m or (@holders[mover].standing is :cut_off(since) and now - since >= 3m)
  is_just_back = @holders[who].rejoined_at is some(then) and now - then < 3m
  reply = reply_with_rollback(edit @lobby, client, "skip")
  if is_slow and not is_just_back {
    expect reply.starts_with("{@holders[mover].name}'s turn is skipped.")
    @end_turn()
  } else {
    expect reply.starts_with("! Give them time.")
  }
}

fn Model.rejoin(edit self, who: Int, room: Str) {
  holder = copy @holders[who]
  has_seat = room == "den" and holder.standing is not :seatless
  result: Text = if room == "den" and holder.owed is some(owed) and Clock.monotonic() < owed.until {
    "Your game in den has ended.\n{owed.ending}"
  } else {
    ""
  }

  client = @lobby.connect()
  type_with_rollback(edit @lobby, client, "rejoin {room} {holder.key}")
  reply = @lobby.take_output(client)
  news: Text = if has_seat { "{holder.name} is back.\n" } else { "" }
  if has_seat {
    view = reply_with_rollback(edit @lobby, client, "look")
    expect reply.text == (if @game is none { result + news + view } else { news + view })
    @holders[who].standing = :connected(client)
    @holders[who].rejoined_at = Clock.monotonic()
  } else if result != "" {
    expect reply.text == "{result}Type join ROOM NAME to play again.\n"
    expect reply_with_rollback(edit @lobby, client, "look").starts_with("! You aren't in a room.")
  } else {
    expect reply.text == "! That key doesn't fit a seat there. The game may be over.\n"
  }

  expect reply.is_last == (not has_seat and result == "")
  for other in @holders {
    if other.standing is :connected(listener) and listener != client {
      expect @lobby.take_output(listener).text == news
    }
  }
}

fn Model.take_step(edit self, edit rng: random.Rng) {
  // The latest keys are the ones that are most likely to have a seat or a result.
  who = @holders.size - 1 - rng.below(min(@holders.size, 5))
  waits = [1ms, 1m, 3m - 1ms, 3m, 7m, 10m - 1ms]
  match (rng.below(20), @holders[who].standing) {
    (0..=1, _) => @join()
    (2..=5, _) => @move()
    (6..=7, _) => @wait(waits[rng.below(waits.size)])
    (8..=10, _) => @rejoin(who, "den")
    (11, _) => @rejoin(who, "attic")
    (12..=13, :connected(client)) => @start(client, edit rng)
    (14, :connected(client)) => @leave(who, client)
    (15..=16, :connected(client)) => @lose_connection(who, client)
    (17..=19, :connected(client)) => @skip(who, client)
    else => {}
  }

  expect (game_of_room(@lobby, "den") is none) == (@game is none)
    or @holders.all(holder => holder.standing is :seatless)
  for holder in @holders {
    if holder.standing is :connected(client) { _ = @lobby.take_output(client) }
  }
}

test "every rejoin and skip is told what's due to its key, however its games ended" (seed: u32) {
  now = Clock.monotonic()
  var model = Model { lobby: empty_lobby(), turn_began: now, last_departure: now }
  var rng = random.new(seed)
  model.join()
  for _ in 0..500 { model.take_step(edit rng) }
}
