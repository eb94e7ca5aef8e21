fn Lobby.type_line(edit self, edit tx: Tx, client: ClientId, line: Str) {
  @run(edit tx, client, command.parse(line))
}

test "the oldest deserted game makes way when there are too many" {
  var lobby = Lobby {}, tx = Tx.for_test()
  for i in 0..=max_deserted_rooms {
    clients = [lobby.connect(), lobby.connect()]
    for seat, client in clients { lobby.type_line(edit tx, client, "join r{i} p{seat}") }
    lobby.type_line(edit tx, clients[0], "start")
    for client in clients { lobby.disconnect(edit tx, client) }
  }

  expect lobby.rooms.size() == max_deserted_rooms and lobby.clients.is_empty()
  expect not lobby.rooms.has("r0") and lobby.rooms.has("r1")
}

test "a client that stops reading is dropped, without holding up the room" {
  var lobby = Lobby {}, tx = Tx.for_test()
  slow = lobby.connect()
  busy = lobby.connect()
  lobby.type_line(edit tx, slow, "join den slow")
  for _ in 0..1000 {
    lobby.type_line(edit tx, busy, "join den busy")
    lobby.type_line(edit tx, busy, "leave")
    expect lobby.take_output(busy).text.ends_with("You have left den.\n")
  }

  outbox = lobby.take_output(slow)
  expect outbox.is_last and outbox.text.ends_with("\nYou fell too far behind.\n")
  expect outbox.text.size < max_outbox_size + 100
}
