// Scenes of people who meet and play, on the real main. There are more in rejoining.tests,
// bots.tests and talk.tests.
import tasks
import server/scenarios { checkpoint, close, send_sigterm, write_bytes }
import ./testing/scene {
  gather, is_refused_as_wrong_key, receive, refold_in_turn, send, start_game, with_server,
}
import ./testing/wording { between, order_in }

// ## The server and its rooms

test "players hear who comes to their room and who goes, and nothing of others" with scenarios {
  with_server(() => {
    gather("den", ["ann"])
    gather("attic", ["cy"])
    gather("den", ["bob"])
    expect receive("ann") == "bob sits down. Here: ann, bob. Type start when you're all here.\n"
    close("bob")
    expect receive("ann") == "bob has left.\n"
    expect receive("cy") == ""
  })
}

test "a mistake is explained, and the connection stays open" with scenarios {
  with_server(() => {
    gather("den", ["ann"])
    expect receive("bob").starts_with("The Nervous Spellbook")
    expect send("bob", "abracadabra\r\n") == "! That isn't a command. Type help for a list.\n"
    expect send("bob", "join den ANN\n") == "! Someone in that room has that name.\n"
    expect send("ann", "join attic ann\n").starts_with("! You're already in a room.")
  })
}

test "a command that needs a room or a game says so" with scenarios {
  with_server(() => {
    _ = receive("ann")
    for line in ["leave", "skip", "try refold A"] {
      expect send("ann", "{line}\n") == "! You aren't in a room. Type join ROOM NAME.\n"
    }

    gather("den", ["ann"])
    for line in ["skip", "try refold A", "try insert C 1"] {
      expect send("ann", "{line}\n") == "! No game is being played.\n"
    }
  })
}

test "of six who join at once, four get a seat" with scenarios {
  with_server(() => {
    replies = simulate(only: [], () => tasks.map_index(6, i => send("p{i}", "join den p{i}\n")))
    expect replies.count(reply => reply.contains("sits down")) == 4
    expect replies.count(reply => reply.ends_with("! That room is full.\n")) == 2
  })
}

test "the server explains itself, and quit hangs up" with scenarios {
  with_server(() => {
    gather("den", ["ann", "bob"])
    expect send("ann", "help\n").contains("refold SHEET")
    expect send("ann", "help\n").contains("try cast OPENING")
    expect send("ann", "rules\n").contains("PLUNDER  x1  the caster takes the target's dearest")
    reply = write_bytes("ann", "quit\nhelp\n", 1s)
    expect reply.bytes() == "The book sighs with relief.\n" and reply.is_closed()
    expect receive("bob") == "ann has left.\n"
  })
}

test "a shutdown doesn't wait for an idle client" with scenarios {
  with_server(() => {
    gather("den", ["ann"])
    since = checkpoint()
    send_sigterm()
    expect since.exit_codes() == [0]
    elapsed_ms = checkpoint().at - since.at
    expect elapsed_ms < 1000
  })
}

// ## Playing

test "a move is told to both players, and the next one is shown the board" with scenarios {
  with_server(() => {
    [first, second] = start_game(["ann", "bob"]).order else panic("two players")
    expect send(second, "refold a\n") == "! It isn't your turn.\n"
    expect send(first, "insert d 1\n") == "! That sheet isn't in your hand.\n"

    news = "{first} slips sheet C in at depth 3.\n"
    expect send(first, "insert c 3\n") == "{news}Waiting for {second}.\n"
    board = receive(second)
    expect board.starts_with("{news}\n-- Turn 2 of 36 --")
    expect board.contains("1:A 2:B 3:C") and board.contains("Your turn")

    // The second player knows the 24 pages of their six sheets, and none of the eight on A and C.
    expect board.count("*") == 24 and board.count("?") == 8
    expect send(first, "look\n").count("?") == 4
  })
}

test "a cast is what its pages' scribe saw there, and the other player learns just those"
    with scenarios {
  with_server(() => {
    [first, second] = start_game(["ann", "bob"]).order else panic("two players")
    words = between(send(second, "look\n"), "  2  B {second}", "B {second}").replace("*", "")
    expect send(first, "refold a\n").starts_with("{first} refolds sheet A inside out.\n")
    _ = receive(second)
    spell = between(send(second, "cast 2\n"), "opens the book at 2: ", "\n")
    expect spell.words().list() == words.words().list()
    expect receive(first).count("?") == 2
  })
}

test "a game needs two players, keeps latecomers out, and can be played again" with scenarios {
  with_server(() => {
    gather("attic", ["cy"])
    expect send("cy", "start\n") == "! A game needs at least two players.\n"
    expect send("cy", "cast 1\n") == "! No game is being played.\n"
    expect send("cy", "leave\n") == "You have left attic.\n"
    expect send("cy", "look\n").starts_with("! You aren't in a room.")

    order = start_game(["ann", "bob"]).order
    expect send("cy", "join den cy\n") == "! A game is already under way in that room.\n"
    expect send("ann", "start\n") == "! A game is already under way in that room.\n"
    refold_in_turn(order, 36)
    expect receive(order[0]).ends_with(" share the win!\nType start to play again.\n")
    expect send("cy", "join den cy\nstart\n").contains("-- Turn 1 of 36 --")
  })
}

test "the game goes on without a player who leaves, and ends when all have" with scenarios {
  with_server(() => {
    [first, second, third] = start_game(["ann", "bob", "cy"]).order else panic("three players")
    _ = send(second, "leave\n")
    _ = send(first, "leave\n")
    skips = "{first}'s turn is skipped.\n{second}'s turn is skipped.\n"
    expect receive(third).starts_with("{second} has left.\n{first} has left.\n{skips}\n-- Turn 3 ")
    expect send(third, "refold a\n").contains("{skips}\n-- Turn 6 ")
    expect receive(first) == ""

    _ = send(third, "leave\n")
    expect send("di", "join den di\n").contains("Here: di.")
  })
}

test "a player who quits during a game is out for good, and a computer can take over"
    with scenarios {
  with_server(() => {
    game = start_game(["ann", "bob"])
    [first, second] = game.order else panic("two players")
    reply = write_bytes(first, "quit\n", 1s)
    expect reply.bytes() == "The book sighs with relief.\n" and reply.is_closed()

    told = receive(second)
    board = send(second, "look\n")
    expect told == "{first} has left.\n{first}'s turn is skipped.\n{board}"
    expect board.starts_with("\n-- Turn 2 of 36 --")
    expect is_refused_as_wrong_key("new", game.rejoin[first])
    expect send(second, "bot {first} easy\n") == "A computer (easy) takes over for {first}.\n"
  })
}

test "the book can hold all twelve sheets, and three players can share a win" with scenarios {
  with_server(() => {
    order = start_game(["ann", "bob", "cy"]).order
    for turn, letter in "DEFGHIJKL".char_list() { _ = send(order[turn % 3], "insert {letter} 1\n") }
    _ = receive(order[0])
    board = send(order[0], "look\n")
    expect board.contains(" 1:L 2:K 3:J 4:I 5:H 6:G 7:F 8:E 9:D 10:A 11:B 12:C\n")
    rows = board.lines().filter(line => line.contains("|"))
    expect rows.filter_map(row => row.words().get(0)?.to_int()) == List.filled_by(23, i => i + 1)
    expect board.contains("\nYour hand is empty.\n")

    refold_in_turn(order, 27)
    expect receive(order[0]).contains("\n{order.join(" and ")} share the win!\n")
  })
}

test "when everyone starts and moves at once, there's one game and no turn is taken twice"
    with scenarios {
  with_server(() => {
    names: List<Text> = ["ann", "bob", "cy"]
    gather("den", names)
    replies =
      simulate(only: [], () => tasks.map(names, name => send(name, "start\nrefold a\nrefold a\n")))
    for i, name in names {
      told = replies[i] + send(name, "look\n")
      moves = told.count("refolds sheet A")
      expect told.count("The candle is lit") == 1
      expect told.count("{name} refolds") + told.count("! It isn't your turn.") == 2
      expect moves >= 1 and told.contains("-- Turn {moves + 1} of 36 --")

      order = order_in(told) else panic("the game didn't start")
      movers = told.lines().filter(line => line.contains("refolds")).map(line => line.cut(' ').0)
      expect movers == List.filled_by(moves, turn => order[turn % 3][..])
    }
  })
}

// ## Trying a move

test "trying a move shows its result to that player alone, and changes nothing" with scenarios {
  with_server(() => {
    [first, second] = start_game(["ann", "bob"]).order else panic("two players")
    before = send(second, "look\n")
    expect send(second, "try insert d 1\n").contains("center: 1:D 2:A 3:B\n")
    expect send(second, "try insert c 1\n") == "! That sheet isn't in your hand.\n"
    expect send(second, "try cast 1\n")
      == "! You can only try a cast if you know both of its pages.\n"
    expect send(second, "try cast 2\n")
      .starts_with("If you did that:\n{second} opens the book at 2")
    expect send(second, "look\n") == before
    expect receive(first) == ""

    forecast = send(first, "try refold a\n").trim_prefix("If you did that:\n")
    expect send(first, "refold a\nlook\n").contains(forecast)
  })
}

test "a player who tries a move out of turn sees their own pages" with scenarios {
  with_server(() => {
    [_, second] = start_game(["ann", "bob"]).order else panic("two players")
    forecast = send(second, "try refold a\n")
    expect forecast.contains("  1  A ") and between(forecast, "  1  A ", "|").contains("?")
    expect between(forecast, "  2  B {second}", "B {second}").count("*") == 2
  })
}

test "a try of an insert or a refold is refused as that move is" with scenarios {
  with_server(() => {
    [first, second] = start_game(["ann", "bob"]).order else panic("two players")
    before = send(second, "look\n")
    expect send(second, "try refold D\n") == "! That sheet isn't in the book.\n"
    for depth in [0, 4] {
      expect send(second, "try insert D {depth}\n")
        == "! The depth has to be from 1, the cover, to one past the innermost sheet.\n"
    }

    expect send(second, "try insert D 3\n").contains("center: 1:A 2:B 3:D\n")
    expect send(second, "look\n") == before and receive(first) == ""
  })
}

test "a try of a cast is refused as the cast is, and a malformed try is explained" with scenarios {
  with_server(() => {
    gather("attic", ["cy"])
    expect send("cy", "try cast 1\n") == "! No game is being played.\n"

    [first, second] = start_game(["ann", "bob"]).order else panic("two players")
    for line in ["try cast 0", "try cast 99"] {
      expect send(first, "{line}\n") == "! The book has no opening with that number.\n"
    }

    for line in ["try", "try cast", "try cast x", "try look"] {
      expect send(first, "{line}\n")
        == "! You can try any move, as in try refold A or try cast 3.\n"
    }

    // A fright swaps the two sheets, so it can take a second cast to leave opening 1 spent.
    if send(first, "cast 1\n").contains("shrieks") { _ = send(second, "cast 1\n") }
    expect send(first, "look\n").contains("spent\n")
    expect send(first, "try cast 1\n") == "! Those two pages have already been cast together.\n"
  })
}
