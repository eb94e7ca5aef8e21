import random
import ./game { Game }
import ./room { game_in, set_game }
import ./testing/guests { Guest, cut_off, reply_without_rollback, start_game, type_with_rollback }
import ./testing/wording { rejoin_line_in }

pub fn empty_lobby() -> Lobby { Lobby {} }

pub fn game_of_room(lobby: Lobby, room_name: Name) -> Game? {
  game_in(try lobby.rooms.get(room_name))
}

pub fn set_game_of_room(edit lobby: Lobby, room_name: Name, take game: Game) {
  set_game(edit lobby.rooms.at_to_edit(room_name), game)
}

// ## Deserted games

const pair: List<Name> = ["p0", "p1"]

test "of games that lasted equally long, the first deserted makes way when there are too many" {
  var lobby = Lobby {}
  for i in 0..=1000 {
    for guest in start_game(edit lobby, "r{i}", pair) { cut_off(edit lobby, guest.client) }
  }

  expect lobby.rooms.size() == 1000 and lobby.clients.is_empty()
  expect not lobby.rooms.has("r0") and lobby.rooms.has("r1")
}

test "a stranger's 1,000 deserted games don't push out one that has been played for a minute" {
  var lobby = Lobby {}
  den = start_game(edit lobby, "den", pair)
  _ = tasks.sleep(1m)
  boards = den.map(guest => reply_without_rollback(edit lobby, guest.client, "look"))
  for guest in den { cut_off(edit lobby, guest.client) }
  for i in 0..1000 {
    guests = start_game(edit lobby, "r{i}", pair)
    _ = tasks.sleep(100ms)
    for guest in guests { cut_off(edit lobby, guest.client) }
  }

  for seat, guest in den {
    client = lobby.connect()
    expect reply_without_rollback(edit lobby, client, "rejoin den {guest.key}")
      == "{guest.name} is back.\n{boards[seat]}"
  }

  expect lobby.rooms.count((name, _) => name != "den") == 999
}

// A game as the rules see it. `lasted` is from its start until it was last deserted.
data Tracked {
  room_name: Name,
  guests: List<Guest>,
  started_at: MonotonicTime,
  lasted: Duration = 0s,
}

// `deserted` is in the order that they were deserted.
fn drop_those_due(edit deserted: List<Tracked>) {
  now = Clock.monotonic()
  deserted.retain(game => now < game.started_at + game.lasted + 10m)
  if deserted.size <= 1000 { return }
  var shortest = 0
  for i, game in deserted {
    if game.lasted < deserted[shortest].lasted { shortest = i }
  }

  _ = deserted.remove(shortest)
}

// The room's earlier game, and its wait for this one, mustn't count as time under way.
fn start_second_game(edit lobby: Lobby, room_name: Str) -> List<Guest> {
  guests = start_game(edit lobby, room_name, pair, order: "p0, p1")
  for turn in 0..36 {
    _ = reply_without_rollback(edit lobby, guests[turn % 2].client, "refold a")
  }

  _ = tasks.sleep(5s)
  expect reply_without_rollback(edit lobby, guests[0].client, "start").contains("The candle is lit")
  guests
}

// Games overlap, tie, come back to life and expire, with the limit reached for much of the time.
test "whatever their history, the deserted games that are kept are those that the notes say" {
  set_time_limit(120s)
  var lobby = Lobby {}, rng = random.new(each(0..4))
  var playing = List<Tracked>(), deserted = List<Tracked>(), steps_at_limit = 0
  for step in 0..6000 {
    match rng.below(20) {
      0..=6 => {
        room_name = Name.of("r{step}") else panic("that's a name")
        guests = if rng.below(50) == 0 {
          start_second_game(edit lobby, room_name)
        } else {
          start_game(edit lobby, room_name, pair)
        }

        playing.push(Tracked { room_name, guests, started_at: Clock.monotonic() })
      }
      7..=15 if not playing.is_empty() => {
        game = playing.remove(rng.below(playing.size))
        cut_off(edit lobby, game.guests[0].client)

        // The last player to be connected may desert the game by leaving it.
        if rng.below(4) == 0 {
          for guest in game.guests[1..] {
            _ = reply_without_rollback(edit lobby, guest.client, "leave")
          }
        }

        for guest in game.guests[1..] { cut_off(edit lobby, guest.client) }
        deserted.push(Tracked { ..game, lasted: Clock.monotonic() - game.started_at })
        drop_those_due(edit deserted)
        expect lobby.deserted.keys() == deserted.map(kept => kept.room_name)
        expect lobby.rooms.size() == playing.size + deserted.size
        if deserted.size == 1000 { steps_at_limit += 1 }
      }
      16 => {
        drop_those_due(edit deserted)
        if deserted.is_empty() { continue }
        game = deserted.remove(rng.below(deserted.size))
        guest = Guest { ..game.guests[0], client: lobby.connect() }
        line = "rejoin {game.room_name} {guest.key}"
        expect reply_without_rollback(edit lobby, guest.client, line).starts_with("p0 is back.")
        playing.push(Tracked { ..game, guests: [guest] })
      }
      else => _ = tasks.sleep(if step < 5000 { 100ms * rng.below(3) } else { 3s * rng.below(4) })
    }
  }

  // The run reached the limit, and then went on for long enough that games expired.
  expect steps_at_limit > 500 and deserted.size < 1000
}

// ## Computers in a game that its people have left

// Ann, bob and rex play in that order, and it's turn 35. Returns ann and bob.
fn reach_bobs_last_turn(edit lobby: Lobby) -> List<Guest> {
  guests = start_game(edit lobby, "den", ["ann", "bob"], ["rex easy"], order: "ann, bob, rex")
  var game = game_of_room(lobby, "den") else panic("a game has started")
  for turn in 0..34 { _ = game.play(turn % 3, :refold('A')) }
  set_game_of_room(edit lobby, "den", game)
  guests
}

test "a computer takes its turn in a deserted game, and whoever was cut off gets the result" {
  var lobby = Lobby {}
  [ann, bob] = reach_bobs_last_turn(edit lobby) else panic("two people")
  cut_off(edit lobby, ann.client)
  choices = Random.bytes.calls.size
  expect reply_without_rollback(edit lobby, bob.client, "leave") == "You have left den.\n"
  expect Random.bytes.calls.size == choices + 1  // the seed for rex's move
  expect lobby.rooms.is_empty() and lobby.deserted_at.is_empty()

  client = lobby.connect()
  reply = reply_without_rollback(edit lobby, client, "rejoin den {ann.key}")
  expect reply.starts_with("Your game in den has ended.\n-- The candle is out")
  expect reply.ends_with("!\nType join ROOM NAME to play again.\n")
  expect reply_without_rollback(edit lobby, client, "join den ann").contains("Here: ann. ")
}

test "a computer doesn't play on once every person has left" {
  var lobby = Lobby {}
  guests = reach_bobs_last_turn(edit lobby)
  choices = Random.bytes.calls.size
  for guest in guests {
    _ = reply_without_rollback(edit lobby, guest.client, "leave")
  }

  expect Random.bytes.calls.size == choices and lobby.rooms.is_empty()
}

// ## Clients

test "a client that stops reading is dropped, without holding up the room" {
  var lobby = Lobby {}
  slow = lobby.connect()
  busy = lobby.connect()
  type_with_rollback(edit lobby, slow, "join den slow")
  for _ in 0..1000 {
    _ = reply_without_rollback(edit lobby, busy, "join den busy")
    expect reply_without_rollback(edit lobby, busy, "leave") == "You have left den.\n"
  }

  outbox = lobby.take_output(slow)
  expect outbox.is_last and outbox.text.ends_with("\nYou fell too far behind.\n")
  expect 65_536 - 100 < outbox.text.size < 65_536 + 100
}

test "a line that arrives after the server has decided to hang up does nothing" {
  var lobby = Lobby {}
  client = lobby.connect()
  type_with_rollback(edit lobby, client, "rejoin den 1234")
  type_with_rollback(edit lobby, client, "join den eve")
  expect lobby.rooms.is_empty()
}

// Four people in two rooms type whatever they like, and their connections come and go.
test "no mix of commands leaves a client, a seat or a room stranded" (seed: u32) {
  lines = [
    "start", "start", "look", "skip", "leave", "quit", "try refold b", "refold a", "insert e 2",
    "bot rex easy", "bot p0 hard", "bot p1 easy", "dismiss rex",
  ]
  var lobby = Lobby {}, rng = random.new(seed)
  var clients = List.filled_by(4, _ => lobby.connect())
  var rejoins: List<Text> = ["", "", "", ""]
  for _ in 0..300 {
    who = rng.below(4)
    roll = rng.below(20)
    line: Text = match roll {
      0..=3 => "join room{rng.below(2)} p{who}"
      4..=5 => rejoins[rng.below(4)]
      6..=9 => lines[rng.below(lines.size)]
      else => "cast {rng.below(6)}"
    }

    type_with_rollback(edit lobby, clients[who], line)
    for person, edit client in clients {
      outbox = lobby.take_output(client)
      if rejoin_line_in(outbox.text) is some(rejoin) { rejoins[person] = rejoin }
      if outbox.is_last or rng.below(100) == 0 {
        cut_off(edit lobby, client)
        client = lobby.connect()
      }
    }

    for name in lobby.rooms.keys() {
      has_clients = lobby.clients.any((_, client) => client.room == name)
      expect lobby.rooms.at(name).has_connected_person() == has_clients
      expect lobby.deserted.has(name) == not has_clients
    }
  }

  for client in clients { cut_off(edit lobby, client) }
  _ = tasks.sleep(deserted_room_lifetime)
  lobby.clear_deserted_rooms()
  expect lobby.clients.is_empty() and lobby.rooms.is_empty() and lobby.deserted_at.is_empty()
}
