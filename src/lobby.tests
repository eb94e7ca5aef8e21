import random
import ./game { Game }
import ./room { game_in, set_game }
import ./testing/wording { rejoin_line_in }

fn Lobby.type_line(edit self, edit tx: Tx, client: ClientId, line: Str) {
  @run(edit tx, client, command.parse(line))
}

// Runs a line as a connection does: on a draft, which is thrown away if the line is refused.
pub fn enter_line(edit lobby: Lobby, client: ClientId, line: Str) {
  var draft = copy lobby, tx = Tx.for_test()
  draft.type_line(edit tx, client, line) catch refusal {
    lobby.refuse(edit tx, client, refusal)
    return
  }

  lobby = draft
}

pub fn empty_lobby() -> Lobby { Lobby {} }

pub fn game_of_room(lobby: Lobby, room_name: Name) -> Game? {
  game_in(try lobby.rooms.get(room_name))
}

pub fn set_game_of_room(edit lobby: Lobby, room_name: Name, take game: Game) {
  set_game(edit lobby.rooms.at_to_edit(room_name), game)
}

test "of games that lasted equally long, the first deserted makes way when there are too many" {
  var lobby = Lobby {}, tx = Tx.for_test()
  for i in 0..=1000 {
    clients = [lobby.connect(), lobby.connect()]
    for seat, client in clients { lobby.type_line(edit tx, client, "join r{i} p{seat}") }
    lobby.type_line(edit tx, clients[0], "start")
    for client in clients { lobby.disconnect(edit tx, client) }
  }

  expect lobby.rooms.size() == 1000 and lobby.clients.is_empty()
  expect not lobby.rooms.has("r0") and lobby.rooms.has("r1")
}

// A player's connection, and the line that gets them their seat back.
data Guest { client: ClientId, rejoin: Text }

fn Lobby.reply_to(edit self, client: ClientId, line: Str) -> Text {
  var tx = Tx.for_test()
  _ = @take_output(client)
  @type_line(edit tx, client, line) catch refusal { @refuse(edit tx, client, refusal) }
  @take_output(client).text
}

fn Lobby.seat_two(edit self, room_name: Str, names: [Text] = ["p0", "p1"]) -> List<Guest> {
  names.map(name => {
    client = @connect()
    reply = @reply_to(client, "join {room_name} {name}")
    Guest { client, rejoin: rejoin_line_in(reply) else panic("{room_name} is taken") }
  })
}

fn Lobby.start_game(edit self, room_name: Str) -> List<Guest> {
  guests = @seat_two(room_name)
  expect @reply_to(guests[0].client, "start").contains("The candle is lit")
  guests
}

fn Lobby.cut_off(edit self, guests: [Guest]) {
  var tx = Tx.for_test()
  for guest in guests { @disconnect(edit tx, guest.client) }
}

test "a stranger's 1,000 deserted games don't push out one that has been played for a minute" {
  var lobby = Lobby {}
  den = lobby.start_game("den")
  _ = tasks.sleep(1m)
  boards = den.map(guest => lobby.reply_to(guest.client, "look"))
  lobby.cut_off(den)
  for i in 0..1000 {
    guests = lobby.start_game("r{i}")
    _ = tasks.sleep(100ms)
    lobby.cut_off(guests)
  }

  for seat, guest in den {
    expect lobby.reply_to(lobby.connect(), guest.rejoin) == "p{seat} is back.\n{boards[seat]}"
  }

  expect lobby.rooms.count((name, _) => name != "den") == 999
}

// A game as NOTES.md sees it. `lasted` is from its start until it was last deserted.
data Tracked {
  room_name: Name,
  guests: List<Guest>,
  started_at: MonotonicTime,
  lasted: Duration = 0s,
}

// `deserted` is in the order that they were deserted.
fn drop_those_due(edit deserted: List<Tracked>) {
  now = Clock.monotonic()
  deserted.retain(game => now < game.started_at + game.lasted + 10m)
  if deserted.size <= 1000 { return }
  var shortest = 0
  for i, game in deserted {
    if game.lasted < deserted[shortest].lasted { shortest = i }
  }

  _ = deserted.remove(shortest)
}

// The room's earlier game, and its wait for this one, mustn't count as time under way.
fn Lobby.start_second_game(edit self, room_name: Str) -> List<Guest> {
  guests = @start_game(room_name)
  for _ in 0..36 {
    for guest in guests { _ = @reply_to(guest.client, "refold a") }
  }

  _ = tasks.sleep(5s)
  expect @reply_to(guests[0].client, "start").contains("The candle is lit")
  guests
}

// Games overlap, tie, come back to life and expire, with the limit reached for much of the time.
test "whatever their history, the deserted games that are kept are those that the notes say" {
  set_time_limit(120s)
  var lobby = Lobby {}, rng = random.new(each(0..4))
  var playing = List<Tracked>(), deserted = List<Tracked>(), steps_at_limit = 0
  for step in 0..6000 {
    match rng.below(20) {
      0..=6 => {
        room_name = Name.of("r{step}") else panic("that's a name")
        guests = if rng.below(50) == 0 {
          lobby.start_second_game(room_name)
        } else {
          lobby.start_game(room_name)
        }

        playing.push(Tracked { room_name, guests, started_at: Clock.monotonic() })
      }
      7..=15 if not playing.is_empty() => {
        game = playing.remove(rng.below(playing.size))
        lobby.cut_off(game.guests[..1])

        // The last player to be connected may desert the game by leaving it.
        if rng.below(4) == 0 {
          for guest in game.guests[1..] { _ = lobby.reply_to(guest.client, "leave") }
        }

        lobby.cut_off(game.guests[1..])
        deserted.push(Tracked { ..game, lasted: Clock.monotonic() - game.started_at })
        drop_those_due(edit deserted)
        expect lobby.deserted.keys() == deserted.map(kept => kept.room_name)
        expect lobby.rooms.size() == playing.size + deserted.size
        if deserted.size == 1000 { steps_at_limit += 1 }
      }
      16 => {
        drop_those_due(edit deserted)
        if deserted.is_empty() { continue }
        game = deserted.remove(rng.below(deserted.size))
        guest = Guest { ..game.guests[0], client: lobby.connect() }
        expect lobby.reply_to(guest.client, guest.rejoin).starts_with("p0 is back.")
        playing.push(Tracked { ..game, guests: [guest] })
      }
      else => _ = tasks.sleep(if step < 5000 { 100ms * rng.below(3) } else { 3s * rng.below(4) })
    }
  }

  // The run reached the limit, and then went on for long enough that games expired.
  expect steps_at_limit > 500 and deserted.size < 1000
}

// Ann, bob and rex play in that order, and it's turn 35. Returns ann and bob.
fn Lobby.reach_bobs_last_turn(edit self) -> List<Guest> {
  loop {
    guests = @seat_two("den", names: ["ann", "bob"])
    _ = @reply_to(guests[0].client, "bot rex easy")
    if @reply_to(guests[0].client, "start").contains("The order of play is ann, bob, rex.") {
      var game = game_of_room(self, "den") else panic("a game has started")
      for turn in 0..34 { _ = game.play(turn % 3, :refold('A')) }
      set_game_of_room(edit self, "den", game)
      return guests
    }

    for guest in guests { _ = @reply_to(guest.client, "leave") }
  }
}

test "a computer takes its turn in a deserted game, and whoever was cut off gets the result" {
  var lobby = Lobby {}
  [ann, bob] = lobby.reach_bobs_last_turn() else panic("two people")
  lobby.cut_off([ann])
  choices = Random.bytes.calls.size
  expect lobby.reply_to(bob.client, "leave") == "You have left den.\n"
  expect Random.bytes.calls.size == choices + 1  // the seed for rex's move
  expect lobby.rooms.is_empty() and lobby.deserted_at.is_empty()

  client = lobby.connect()
  reply = lobby.reply_to(client, ann.rejoin)
  expect reply.starts_with("Your game in den has ended.\n-- The candle is out")
  expect reply.ends_with("!\nType join ROOM NAME to play again.\n")
  expect lobby.reply_to(client, "join den ann").contains("Here: ann. ")
}

test "a computer doesn't play on once every person has left" {
  var lobby = Lobby {}
  guests = lobby.reach_bobs_last_turn()
  choices = Random.bytes.calls.size
  for guest in guests { _ = lobby.reply_to(guest.client, "leave") }
  expect Random.bytes.calls.size == choices and lobby.rooms.is_empty()
}

test "a client that stops reading is dropped, without holding up the room" {
  var lobby = Lobby {}, tx = Tx.for_test()
  slow = lobby.connect()
  busy = lobby.connect()
  lobby.type_line(edit tx, slow, "join den slow")
  for _ in 0..1000 {
    lobby.type_line(edit tx, busy, "join den busy")
    lobby.type_line(edit tx, busy, "leave")
    expect lobby.take_output(busy).text.ends_with("You have left den.\n")
  }

  outbox = lobby.take_output(slow)
  expect outbox.is_last and outbox.text.ends_with("\nYou fell too far behind.\n")
  expect 65_536 - 100 < outbox.text.size < 65_536 + 100
}

test "a line that arrives after the server has decided to hang up does nothing" {
  var lobby = Lobby {}
  client = lobby.connect()
  enter_line(edit lobby, client, "rejoin den 1234")
  enter_line(edit lobby, client, "join den eve")
  expect lobby.rooms.is_empty()
}

// Four people in two rooms type whatever they like, and their connections come and go.
test "no mix of commands leaves a client, a seat or a room stranded" (seed: u32) {
  lines = [
    "start", "start", "look", "skip", "leave", "quit", "try refold b", "refold a", "insert e 2",
    "bot rex easy", "bot p0 hard", "bot p1 easy", "dismiss rex",
  ]
  var lobby = Lobby {}, tx = Tx.for_test(), rng = random.new(seed)
  var clients = List.filled_by(4, _ => lobby.connect())
  var rejoins: List<Text> = ["", "", "", ""]
  for _ in 0..300 {
    who = rng.below(4)
    roll = rng.below(20)
    line: Text = match roll {
      0..=3 => "join room{rng.below(2)} p{who}"
      4..=5 => rejoins[rng.below(4)]
      6..=9 => lines[rng.below(lines.size)]
      else => "cast {rng.below(6)}"
    }

    enter_line(edit lobby, clients[who], line)
    for person, edit client in clients {
      outbox = lobby.take_output(client)
      if rejoin_line_in(outbox.text) is some(rejoin) { rejoins[person] = rejoin }
      if outbox.is_last or rng.below(100) == 0 {
        lobby.disconnect(edit tx, client)
        client = lobby.connect()
      }
    }

    for name in lobby.rooms.keys() {
      has_clients = lobby.clients.any((_, client) => client.room == name)
      expect lobby.rooms.at(name).has_anyone_here() == has_clients
      expect lobby.deserted.has(name) == not has_clients
    }
  }

  for client in clients { lobby.disconnect(edit tx, client) }
  _ = tasks.sleep(deserted_room_lifetime)
  lobby.clear_deserted_rooms()
  expect lobby.clients.is_empty() and lobby.rooms.is_empty() and lobby.deserted_at.is_empty()
}
