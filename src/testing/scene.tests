// Helpers for scenes, which run the real main on a simulated network and clock, so that a wait
// takes no time and a race can be repeated. A player's first connection has their name.
import server/scenarios { write_bytes }
import ../main
import ./wording { order_in, rejoin_line_in }

pub fn with_server(scenario: fn()) {
  scenarios.run(main.main, settings: ["--listen", "127.0.0.1:8090"], scenario)
}

// Sends text on the named connection, which stays open, and returns what arrives within a second.
pub fn send(connection: Str, text: Str) -> Text {
  write_bytes(connection, text, 1s).bytes().utf8_lossy()
}

pub fn receive(connection: Str) -> Text { send(connection, "") }

// Seats a player in the room, and returns the line that gets them their seat back.
pub fn sit_down(room: Str, name: Str) -> Text {
  reply = send(name, "join {room} {name}\n")
  expect reply.contains("{name} sits down")
  "{rejoin_line_in(reply) else panic("{name} was given no key")}\n"
}

// Connects each player, seats them in the room, and reads all that they've been sent.
pub fn gather(room: Str, names: [Text]) {
  for name in names { _ = sit_down(room, name) }
  for name in names { _ = receive(name) }
}

pub data Started {
  order: List<Text>,        // the order of play
  rejoin: Map<Text, Text>,  // the line that gets each person their seat back
  opening: Text,            // what the first of the people was told of the start
}

// Starts a game in the den, and reads all that its people have been sent. A computer is given as
// in "rex easy". If an `order` is given, as in "rex, ann", games are started until one has it.
pub fn start_game(people: [Text], computers: [Text] = [], order: Text? = none) -> Started {
  loop {
    rejoin = Map.of(people, name => (name, sit_down("den", name)))
    for computer in computers { _ = send(people[0], "bot {computer}\n") }
    opening = send(people[0], "start\n")
    drawn = (order_in(opening) else panic("the game didn't start")).map(name => "{name}")
    if order is none or order == drawn.join(", ") {
      for name in people { _ = receive(name) }
      return Started { order: drawn, rejoin, opening }
    }

    for name in people { _ = send(name, "leave\n") }
  }
}

pub fn refold_in_turn(names: [Text], turns: Int) {
  for turn in 0..turns { _ = send(names[turn % names.size], "refold A\n") }
}

pub fn is_refused_as_wrong_key(connection: Str, line: Str) -> Bool {
  _ = receive(connection)
  reply = write_bytes(connection, line, 1s)
  reply.bytes() == "! That key doesn't fit a seat there. The game may be over.\n"
    and reply.is_closed()
}
