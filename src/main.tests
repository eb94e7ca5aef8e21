// These tests run the real main on a simulated network and clock, so a wait takes no time and a
// race can be repeated.
import tasks
import server/scenarios { checkpoint, close, send_sigterm, wait, write_bytes }

fn with_server(scenario: fn()) {
  scenarios.run(main, settings: ["--listen", "127.0.0.1:8090"], scenario)
}

// Sends text on the named connection, which stays open, and returns what arrives within a second.
fn send(connection: Str, text: Str) -> Text {
  write_bytes(connection, text, 1s).bytes().utf8_lossy()
}

fn receive(connection: Str) -> Text { send(connection, "") }

// Connects each player, seats them in the room, and reads all that they've been sent.
fn gather(room: Str, names: [Text]) {
  for name in names {
    expect send(name, "join {room} {name}\n").contains("{name} sits down")
  }

  for name in names { _ = receive(name) }
}

test "players hear who comes to their room and who goes, and nothing of others" with scenarios {
  with_server(() => {
    gather("den", ["ann"])
    gather("attic", ["cy"])
    gather("den", ["bob"])
    expect receive("ann") == "bob sits down. Here: ann, bob.\n"
    close("bob")
    expect receive("ann") == "bob has left.\n"
    expect receive("cy") == ""
  })
}

test "a mistake is explained, and the connection stays open" with scenarios {
  with_server(() => {
    gather("den", ["ann"])
    expect receive("bob").starts_with("The Nervous Spellbook")
    expect send("bob", "abracadabra\r\n") == "! That isn't a command.\n"
    expect send("bob", "join den ANN\n") == "! Someone in that room has that name.\n"
    expect send("ann", "join attic ann\n").starts_with("! You're already in a room.")
  })
}

test "of six who join at once, four get a seat" with scenarios {
  with_server(() => {
    replies = simulate(only: [], () => tasks.map_index(6, i => send("p{i}", "join den p{i}\n")))
    expect replies.count(reply => reply.contains("sits down")) == 4
    expect replies.count(reply => reply.ends_with("! That room is full.\n")) == 2
  })
}

test "a client is disconnected for a huge line or a long silence" with scenarios {
  with_server(() => {
    gather("den", ["ann", "bob"])
    expect send("bob", "x".repeat(300) + "\n") == "That line is too long.\n"
    expect receive("ann") == "bob has left.\n"
    wait(29m)
    expect receive("ann") == ""
    wait(2m)
    expect receive("ann") == "You've been silent for too long.\n"
  })
}

test "a shutdown doesn't wait for an idle client" with scenarios {
  with_server(() => {
    gather("den", ["ann"])
    since = checkpoint()
    send_sigterm()
    expect since.exit_codes() == [0]
    elapsed_ms = checkpoint().at - since.at
    expect elapsed_ms < 1000
  })
}
