// Helpers for tests that act on a Lobby directly, with no network. That's faster than a scene, and
// the whole state can be copied.
import shared_state { Tx }
import ../command { Name }
import ../lobby { Lobby }
import ../room { ClientId }
import ./wording { key_in, order_in }

// Runs a line as a connection does: on a draft, which is thrown away if the line is refused. The
// reply is left in the client's outbox.
pub fn type_with_rollback(edit lobby: Lobby, client: ClientId, line: Str) {
  var draft = copy lobby, tx = Tx.for_test()
  draft.run(edit tx, client, command.parse(line)) catch refusal {
    lobby.refuse(edit tx, client, refusal)
    return
  }

  lobby = draft
}

// The same, but it takes the reply, with anything that was in the outbox before it.
pub fn reply_with_rollback(edit lobby: Lobby, client: ClientId, line: Str) -> Text {
  type_with_rollback(edit lobby, client, line)
  lobby.take_output(client).text
}

// Takes the reply alone, to a line that mustn't be refused. It makes no draft, which would be slow
// with a thousand rooms.
pub fn reply_without_rollback(edit lobby: Lobby, client: ClientId, line: Str) -> Text {
  var tx = Tx.for_test()
  _ = lobby.take_output(client)
  lobby.run(edit tx, client, command.parse(line)) catch refusal {
    panic("`{line}` was refused: {refusal.message}")
  }

  lobby.take_output(client).text
}

pub fn cut_off(edit lobby: Lobby, client: ClientId) {
  var tx = Tx.for_test()
  lobby.disconnect(edit tx, client)
}

// A person, their latest connection, and the key to their seat if they've been given one.
pub data Guest { name: Name, client: ClientId, key: Text = "" }

// Starts a game, and takes all that its people have been sent. A computer is given as in "rex
// easy". If an `order` is given, as in "rex, ann", games are started until one has it.
pub fn start_game(
  edit lobby: Lobby,
  room: Str,
  people: [Name],
  computers: [Text] = [],
  order: Text? = none,
) -> List<Guest> {
  clients = people.map(_ => lobby.connect())
  loop {
    guests = List.filled_by(people.size, i => {
      reply = reply_without_rollback(edit lobby, clients[i], "join {room} {people[i]}")
      Guest { name: people[i], client: clients[i], key: key_in(reply) else panic("no key") }
    })

    for computer in computers {
      _ = reply_without_rollback(edit lobby, clients[0], "bot {computer}")
    }

    opening = reply_without_rollback(edit lobby, clients[0], "start")
    drawn = order_in(opening) else panic("the game didn't start")
    if order is none or order == drawn.join(", ") {
      for client in clients { _ = lobby.take_output(client) }
      return guests
    }

    for client in clients { _ = reply_without_rollback(edit lobby, client, "leave") }
  }
}
