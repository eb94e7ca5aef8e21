// These tests run the real main on a simulated network and clock, so a wait takes no time and a
// race can be repeated.
import tasks
import server/scenarios { checkpoint, close, send_sigterm, wait, write_bytes, write_bytes_until }
import ./guide
import ./testing/scene {
  Started, gather, is_refused_as_wrong_key, receive, refold_in_turn, send, sit_down, start_game,
  with_server,
}
import ./testing/wording { between, order_in }

test "players hear who comes to their room and who goes, and nothing of others" with scenarios {
  with_server(() => {
    gather("den", ["ann"])
    gather("attic", ["cy"])
    gather("den", ["bob"])
    expect receive("ann") == "bob sits down. Here: ann, bob. Type start when you're all here.\n"
    close("bob")
    expect receive("ann") == "bob has left.\n"
    expect receive("cy") == ""
  })
}

test "a mistake is explained, and the connection stays open" with scenarios {
  with_server(() => {
    gather("den", ["ann"])
    expect receive("bob").starts_with("The Nervous Spellbook")
    expect send("bob", "abracadabra\r\n") == "! That isn't a command. Type help for a list.\n"
    expect send("bob", "join den ANN\n") == "! Someone in that room has that name.\n"
    expect send("ann", "join attic ann\n").starts_with("! You're already in a room.")
  })
}

test "a command that needs a room or a game says so" with scenarios {
  with_server(() => {
    _ = receive("ann")
    for line in ["leave", "skip", "try refold A"] {
      expect send("ann", "{line}\n") == "! You aren't in a room. Type join ROOM NAME.\n"
    }

    gather("den", ["ann"])
    for line in ["skip", "try refold A", "try insert C 1"] {
      expect send("ann", "{line}\n") == "! No game is being played.\n"
    }
  })
}

test "of six who join at once, four get a seat" with scenarios {
  with_server(() => {
    replies = simulate(only: [], () => tasks.map_index(6, i => send("p{i}", "join den p{i}\n")))
    expect replies.count(reply => reply.contains("sits down")) == 4
    expect replies.count(reply => reply.ends_with("! That room is full.\n")) == 2
  })
}

test "a move is told to both players, and the next one is shown the board" with scenarios {
  with_server(() => {
    [first, second] = start_game(["ann", "bob"]).order else panic("two players")
    expect send(second, "refold a\n") == "! It isn't your turn.\n"
    expect send(first, "insert d 1\n") == "! That sheet isn't in your hand.\n"

    news = "{first} slips sheet C in at depth 3.\n"
    expect send(first, "insert c 3\n") == "{news}Waiting for {second}.\n"
    board = receive(second)
    expect board.starts_with("{news}\n-- Turn 2 of 36 --")
    expect board.contains("1:A 2:B 3:C") and board.contains("Your turn")

    // The second player knows the 24 pages of their six sheets, and none of the eight on A and C.
    expect board.count("*") == 24 and board.count("?") == 8
    expect send(first, "look\n").count("?") == 4
  })
}

test "a cast is what its pages' scribe saw there, and the other player learns just those"
    with scenarios {
  with_server(() => {
    [first, second] = start_game(["ann", "bob"]).order else panic("two players")
    words = between(send(second, "look\n"), "  2  B {second}", "B {second}").replace("*", "")
    expect send(first, "refold a\n").starts_with("{first} refolds sheet A inside out.\n")
    _ = receive(second)
    spell = between(send(second, "cast 2\n"), "opens the book at 2: ", "\n")
    expect spell.words().list() == words.words().list()
    expect receive(first).count("?") == 2
  })
}

const unknown_pages = "! You can only try a cast if you know both of its pages.\n"

test "trying a move shows its result to that player alone, and changes nothing" with scenarios {
  with_server(() => {
    [first, second] = start_game(["ann", "bob"]).order else panic("two players")
    before = send(second, "look\n")
    expect send(second, "try insert d 1\n").contains("center: 1:D 2:A 3:B\n")
    expect send(second, "try insert c 1\n") == "! That sheet isn't in your hand.\n"
    expect send(second, "try cast 1\n") == unknown_pages
    expect send(second, "try cast 2\n")
      .starts_with("If you did that:\n{second} opens the book at 2")
    expect send(second, "look\n") == before
    expect receive(first) == ""

    preview = send(first, "try refold a\n").trim_prefix("If you did that:\n")
    expect send(first, "refold a\nlook\n").contains(preview)
  })
}

test "a player who tries a move out of turn sees their own pages" with scenarios {
  with_server(() => {
    [_, second] = start_game(["ann", "bob"]).order else panic("two players")
    preview = send(second, "try refold a\n")
    expect preview.contains("  1  A ") and between(preview, "  1  A ", "|").contains("?")
    expect between(preview, "  2  B {second}", "B {second}").count("*") == 2
  })
}

test "a try of an insert or a refold is refused as that move is" with scenarios {
  with_server(() => {
    [first, second] = start_game(["ann", "bob"]).order else panic("two players")
    before = send(second, "look\n")
    expect send(second, "try refold D\n") == "! That sheet isn't in the book.\n"
    for depth in [0, 4] {
      expect send(second, "try insert D {depth}\n")
        == "! The depth has to be from 1, the cover, to one past the innermost sheet.\n"
    }

    expect send(second, "try insert D 3\n").contains("center: 1:A 2:B 3:D\n")
    expect send(second, "look\n") == before and receive(first) == ""
  })
}

test "a try of a cast is refused as the cast is, and a malformed try is explained" with scenarios {
  with_server(() => {
    gather("attic", ["cy"])
    expect send("cy", "try cast 1\n") == "! No game is being played.\n"

    [first, second] = start_game(["ann", "bob"]).order else panic("two players")
    for line in ["try cast 0", "try cast 99"] {
      expect send(first, "{line}\n") == "! The book has no opening with that number.\n"
    }

    for line in ["try", "try cast", "try cast x", "try look"] {
      expect send(first, "{line}\n")
        == "! You can try any move, as in try refold A or try cast 3.\n"
    }

    // A fright swaps the two sheets, so it can take a second cast to leave opening 1 spent.
    if send(first, "cast 1\n").contains("shrieks") { _ = send(second, "cast 1\n") }
    expect send(first, "look\n").contains("spent\n")
    expect send(first, "try cast 1\n") == "! Those two pages have already been cast together.\n"
  })
}

test "the server explains itself, and quit hangs up" with scenarios {
  with_server(() => {
    gather("den", ["ann", "bob"])
    expect send("ann", "help\n").contains("refold SHEET")
    expect send("ann", "help\n").contains("try cast OPENING")
    expect send("ann", "rules\n").contains("PLUNDER  x1  the caster takes the target's dearest")
    reply = write_bytes("ann", "quit\nhelp\n", 1s)
    expect reply.bytes() == "The book sighs with relief.\n" and reply.is_closed()
    expect receive("bob") == "ann has left.\n"
  })
}

test "a game needs two players, keeps latecomers out, and can be played again" with scenarios {
  with_server(() => {
    gather("attic", ["cy"])
    expect send("cy", "start\n") == "! A game needs at least two players.\n"
    expect send("cy", "cast 1\n") == "! No game is being played.\n"
    expect send("cy", "leave\n") == "You have left attic.\n"
    expect send("cy", "look\n").starts_with("! You aren't in a room.")

    order = start_game(["ann", "bob"]).order
    expect send("cy", "join den cy\n") == "! A game is already under way in that room.\n"
    expect send("ann", "start\n") == "! A game is already under way in that room.\n"
    refold_in_turn(order, 36)
    expect receive(order[0]).ends_with(" share the win!\nType start to play again.\n")
    expect send("cy", "join den cy\nstart\n").contains("-- Turn 1 of 36 --")
  })
}

test "the game goes on without a player who leaves, and ends when all have" with scenarios {
  with_server(() => {
    [first, second, third] = start_game(["ann", "bob", "cy"]).order else panic("three players")
    _ = send(second, "leave\n")
    _ = send(first, "leave\n")
    skips = "{first}'s turn is skipped.\n{second}'s turn is skipped.\n"
    expect receive(third).starts_with("{second} has left.\n{first} has left.\n{skips}\n-- Turn 3 ")
    expect send(third, "refold a\n").contains("{skips}\n-- Turn 6 ")
    expect receive(first) == ""

    _ = send(third, "leave\n")
    expect send("di", "join den di\n").contains("Here: di.")
  })
}

test "a player who quits during a game is out for good, and a computer can take over"
    with scenarios {
  with_server(() => {
    game = start_game(["ann", "bob"])
    [first, second] = game.order else panic("two players")
    reply = write_bytes(first, "quit\n", 1s)
    expect reply.bytes() == "The book sighs with relief.\n" and reply.is_closed()

    told = receive(second)
    board = send(second, "look\n")
    expect told == "{first} has left.\n{first}'s turn is skipped.\n{board}"
    expect board.starts_with("\n-- Turn 2 of 36 --")
    expect is_refused_as_wrong_key("new", game.rejoin[first])
    expect send(second, "bot {first} easy\n") == "A computer (easy) takes over for {first}.\n"
  })
}

test "the book can hold all twelve sheets, and three players can share a win" with scenarios {
  with_server(() => {
    order = start_game(["ann", "bob", "cy"]).order
    for turn, letter in "DEFGHIJKL".char_list() { _ = send(order[turn % 3], "insert {letter} 1\n") }
    _ = receive(order[0])
    board = send(order[0], "look\n")
    expect board.contains(" 1:L 2:K 3:J 4:I 5:H 6:G 7:F 8:E 9:D 10:A 11:B 12:C\n")
    rows = board.lines().filter(line => line.contains("|"))
    expect rows.filter_map(row => row.words().get(0)?.to_int()) == List.filled_by(23, i => i + 1)
    expect board.contains("\nYour hand is empty.\n")

    refold_in_turn(order, 27)
    expect receive(order[0]).contains("\n{order.join(" and ")} share the win!\n")
  })
}

test "when everyone starts and moves at once, there's one game and no turn is taken twice"
    with scenarios {
  with_server(() => {
    names: List<Text> = ["ann", "bob", "cy"]
    gather("den", names)
    replies =
      simulate(only: [], () => tasks.map(names, name => send(name, "start\nrefold a\nrefold a\n")))
    for i, name in names {
      told = replies[i] + send(name, "look\n")
      moves = told.count("refolds sheet A")
      expect told.count("The candle is lit") == 1
      expect told.count("{name} refolds") + told.count("! It isn't your turn.") == 2
      expect moves >= 1 and told.contains("-- Turn {moves + 1} of 36 --")

      order = order_in(told) else panic("the game didn't start")
      movers = told.lines().filter(line => line.contains("refolds")).map(line => line.cut(' ').0)
      expect movers == List.filled_by(moves, turn => order[turn % 3][..])
    }
  })
}

test "a player who is cut off gets their seat back, and only with their key" with scenarios {
  with_server(() => {
    rejoin = start_game(["ann", "bob"]).rejoin["ann"]
    board = send("ann", "look\n")
    close("ann")
    expect receive("bob") == "ann has lost their connection, and may come back.\n"
    expect send("bob", rejoin).starts_with("! You're already in a room.")
    expect send("eve", "join den ann\n").ends_with("! A game is already under way in that room.\n")
    reply = write_bytes("eve", "rejoin den {"0".repeat(32)}\nlook\n", 1s)
    expect reply.bytes().starts_with("! That key doesn't fit") and reply.is_closed()

    expect send("ann", rejoin).ends_with("ann is back.\n{board}")
    expect receive("bob") == "ann is back.\n"

    _ = send("ann", "leave\n")
    expect send("ann", rejoin).starts_with("! That key doesn't fit")
  })
}

test "each player who comes back is shown their own view, in turn or out of it" with scenarios {
  with_server(() => {
    game = start_game(["ann", "bob", "cy"])
    for name in game.order {
      _ = receive(name)
      board = send(name, "look\n")
      close(name)
      expect send(name, game.rejoin[name]).cut('\n').1 == "{name} is back.\n{board}"
    }
  })
}

test "a rejoin line works in capitals, key and all" with scenarios {
  with_server(() => {
    game = start_game(["ann", "bob"])
    [first, _] = game.order else panic("two players")
    board = send(first, "look\n")
    close(first)
    _ = receive("new")
    expect send("new", game.rejoin[first].upper_ascii()) == "{first} is back.\n{board}"
  })
}

test "of several connections that use one key at once, one keeps the seat" with scenarios {
  with_server(() => {
    rejoin = start_game(["ann", "bob"]).rejoin["ann"]
    replies = simulate(only: [], () => tasks.map_index(3, i => write_bytes("ann{i}", rejoin, 1s)))
    kept = List.filled_by(3, i => i).filter(i => not replies[i].is_closed())
    expect kept.size == 1 and send("ann{kept[0]}", "look\n").contains("Your hand")
    expect receive("ann") == "You have rejoined on another connection.\n"
    expect receive("bob") == "ann is back.\n".repeat(3)
  })
}

test "a game is kept for ten minutes after everyone is cut off" with scenarios {
  with_server(() => {
    rejoin = start_game(["ann", "bob"]).rejoin["ann"]
    close("ann")
    close("bob")
    wait(9m)
    expect send("ann", rejoin).contains("Your hand")
    wait(2m)
    expect send("cy", "join den cy\n").ends_with("! A game is already under way in that room.\n")

    close("ann")
    wait(11m)
    expect send("ann", rejoin).contains("! That key doesn't fit")
    expect send("cy", "join den cy\n").contains("Here: cy.")
  })
}

test "a slow player can be skipped after three minutes, and once only if two ask at once"
    with scenarios {
  with_server(() => {
    [first, second, third] = start_game(["ann", "bob", "cy"]).order else panic("three players")
    wait(2m)
    _ = send(first, "refold a\n")
    wait(170s)
    expect send(third, "skip\n").contains("! Give them time.")
    wait(10s)
    expect send(second, "skip\n").ends_with("! It's your own turn.\n")

    _ = simulate(only: [], () => tasks.map([first, third], name => send(name, "skip\n")))
    expect receive(second) == "{second}'s turn is skipped.\nWaiting for {third}.\n"
  })
}

test "a player who has been away for three minutes can be skipped in every round" with scenarios {
  with_server(() => {
    [first, second] = start_game(["ann", "bob"]).order else panic("two players")
    close(second)
    expect send(first, "refold a\nskip\n").contains("! Give them time.")
    wait(3m)
    expect send(first, "skip\nrefold a\nskip\n").contains("-- Turn 5 of 36 --")
  })
}

test "the first player gets three minutes, however long the room waited to start" with scenarios {
  with_server(() => {
    gather("den", ["ann"])
    wait(10m)
    _ = send("bob", "join den bob\nstart\n")
    replies = send("ann", "skip\n") + send("bob", "skip\n")
    expect replies.count("! Give them time.") == 1 and replies.count("! It's your own turn.") == 1
  })
}

test "dropping the connection doesn't buy a slow player more time" with scenarios {
  with_server(() => {
    [first, second] = start_game(["ann", "bob"]).order else panic("two players")
    wait(2m)
    close(first)
    wait(1m)
    expect send(second, "skip\n").contains("{first}'s turn is skipped.")
  })
}

test "the first player back has to wait three minutes before they skip anyone" with scenarios {
  with_server(() => {
    game = start_game(["ann", "bob"])
    [first, second] = game.order else panic("two players")
    close(first)
    close(second)
    wait(4m)
    expect send(second, game.rejoin[second]).contains("{second} is back.")
    expect send(second, "skip\n").starts_with("! Give them time.")
    wait(170s)
    expect send(second, "skip\n").starts_with("! Give them time.")
    wait(10s)
    expect send(second, "skip\n").starts_with("{first}'s turn is skipped.")
    _ = send(second, "refold A\n")
    expect send(second, "skip\n").starts_with("{first}'s turn is skipped.")
  })
}

test "a rejoin delays that player's skip even if the drop wasn't noticed, and nobody else's"
    with scenarios {
  with_server(() => {
    game = start_game(["ann", "bob", "cy"])
    [first, second, third] = game.order else panic("three players")
    wait(4m)
    expect send("new", game.rejoin[second]).contains("{second} is back.")
    expect send("new", "skip\n").starts_with("! Give them time.")
    expect send(third, "skip\n").contains("{first}'s turn is skipped.")
  })
}

test "those who left or were cut off have no seat in the next game" with scenarios {
  with_server(() => {
    [first, second, third] = start_game(["ann", "bob", "cy"]).order else panic("three players")
    _ = send(third, "leave\n")
    refold_in_turn([first, second], 23)
    close(first)
    expect send(second, "refold a\n").ends_with("Type start to play again.\n")
    expect send(second, "look\n") == "Here: {second}. A game needs 2 to 4.\n"
  })
}

// What a rejoin is told of a game in the den that ann and bob played without a spell.
fn drawn_result(first: Str, second: Str) -> Text {
  """
    Your game in den has ended.
    -- The candle is out, and the book snaps shut --
      {first}  0
      {second}  0
    {first} and {second} share the win!

    """
}

const play_again = "Type join ROOM NAME to play again.\n"

// Plays a game in the den to its end, with the first player cut off during the last turn.
fn end_game_without_first() -> Started {
  game = start_game(["ann", "bob"])
  [first, second] = game.order else panic("two players")
  refold_in_turn([first, second], 35)
  close(first)
  expect send(second, "refold A\n").contains("inside out.\n\n-- The candle is out")
  game
}

test "a player who is cut off at the end can ask for the result for ten minutes" with scenarios {
  with_server(() => {
    game = end_game_without_first()
    [first, second] = game.order else panic("two players")
    _ = send(second, "quit\n")
    wait(9m)
    _ = receive("new")
    expect send("new", game.rejoin[first]) == drawn_result(first, second) + play_again
    expect send("new", "look\n").starts_with("! You aren't in a room.")
    expect send("new", game.rejoin[first]) == drawn_result(first, second) + play_again
    wait(2m)
    expect is_refused_as_wrong_key("new", game.rejoin[first])
  })
}

test "asking for a result shows nothing of the room's next game, and tells its players nothing"
    with scenarios {
  with_server(() => {
    game = end_game_without_first()
    [first, second] = game.order else panic("two players")
    expect send("cy", "join den cy\nstart\n").contains("The candle is lit")
    _ = receive(second)
    _ = receive("new")
    expect send("new", game.rejoin[first]) == drawn_result(first, second) + play_again
    expect receive(second) == "" and receive("cy") == ""
  })
}

test "a player whose drop wasn't noticed gets the result and their seat, until the next game"
    with scenarios {
  with_server(() => {
    game = start_game(["ann", "bob"])
    [first, second] = game.order else panic("two players")
    refold_in_turn([first, second], 36)
    for name in [first, "new", "newer"] { _ = receive(name) }
    back = "{first} is back.\n"
    roll_call = "Here: {first}, {second}. Type start when you're all here.\n"
    expect send("new", game.rejoin[first]) == drawn_result(first, second) + back + roll_call
    expect receive(second) == back
    last_words = write_bytes(first, "", 1s)
    expect last_words.bytes() == "You have rejoined on another connection.\n"
    expect last_words.is_closed()

    _ = send("new", "start\n")
    board = send("new", "look\n")
    expect board.contains("-- Turn 1 of 36 --")
      and send("newer", game.rejoin[first]) == back + board
  })
}

test "a result isn't given to a player who had left, or for another room's name" with scenarios {
  with_server(() => {
    game = start_game(["ann", "bob", "cy"])
    [first, second, third] = game.order else panic("three players")
    _ = send(third, "leave\n")
    refold_in_turn([first, second], 24)
    expect is_refused_as_wrong_key("a", game.rejoin[third])
    expect is_refused_as_wrong_key("b", game.rejoin[first].replace(" den ", " attic "))
    expect send("c", game.rejoin[first]).contains("Your game in den has ended.")
  })
}

test "a rejoin that races the last move is told the ending once, whichever comes first"
    with scenarios {
  with_server(() => {
    game = start_game(["ann", "bob"])
    [first, second] = game.order else panic("two players")
    refold_in_turn([first, second], 35)
    close(first)
    lines: List<(Text, Text)> = [("new", game.rejoin[first]), (second, "refold A\n")]
    replies = simulate(only: [], () => tasks.map(lines, ((name, line)) => send(name, line)))
    expect (replies[0] + receive("new")).count("share the win!") == 1
  })
}

// ## Computer players

const under_way = "! A game is already under way in that room.\n"

// Answers every turn with a refold, and returns all that was told, up to the end of the game.
fn refold_to_the_end(name: Str, take told: Text) -> Text {
  while told.ends_with("cast OPENING.\n") { told += send(name, "refold A\n") }
  expect told.ends_with("!\nType start to play again.\n")
  told
}

test "one person can play a computer, whoever is first, and then again" with scenarios {
  order = each("ann, rex", "rex, ann")
  level = each("easy", "hard")
  with_server(() => {
    game = start_game(["ann"], computers: ["rex {level}"], order: order)
    told = refold_to_the_end("ann", game.opening)
    expect told.count("Waiting for") == (if order == "ann, rex" { 0 } else { 1 })
    expect not told.contains("skipped") and not told.contains("({level})")

    // A row has a word for each page, and ann is only ever told rex's once they're opened.
    for row in told.lines().map(line => line.words().list()) {
      if row is [_, _, "rex", page, "|", ..] | [_, "rex", page, "|", "(cover)"] {
        expect page == "?" or (not page.ends_with("*") and told.contains(": {page} | "))
      }

      if row is [_, _, _, _, "|", page, _, "rex", ..] | ["(cover)", "|", page, _, "rex"] {
        expect page == "?" or (not page.ends_with("*") and told.contains(" | {page}\n"))
      }
    }

    expect send("ann", "look\n").contains("rex ({level})")
    expect refold_to_the_end("ann", send("ann", "start\n")).contains("\nrex ")
  })
}

test "a computer that's first moves at once, under the first board" with scenarios {
  with_server(() => {
    told = start_game(["ann"], computers: ["rex easy", "sid hard"], order: "rex, sid, ann").opening
    (first_board, rest) = told.cut_text("Waiting for rex.\n")
    expect first_board.contains("-- Turn 1 of 36 --")
    expect rest is some(moves) and moves.starts_with("rex ") and moves.contains("\nsid ")
    expect told.count("Waiting for") == 1 and told.count("-- Turn") == 2
    expect told.contains("-- Turn 3 of 36 --") and told.ends_with("cast OPENING.\n")
  })
}

test "a computer is seated, and refused, as a person is" with scenarios {
  with_server(() => {
    expect send("ann", "bot rex easy\n").contains("! You aren't in a room.")
    gather("den", ["ann"])
    for line in ["bot", "bot rex", "bot rex medium", "bot r-x easy"] {
      expect send("ann", "{line}\n") == "! Type bot NAME easy or bot NAME hard.\n"
    }

    expect send("ann", "bot ANN hard\n") == "! Someone in that room has that name.\n"
    expect send("ann", "bot rex easy\n")
      == "rex (easy) sits down. Here: ann, rex (easy). Type start when you're all here.\n"
    expect send("bob", "join den rex\n").ends_with("! Someone in that room has that name.\n")
    expect send("ann", "bot sid hard\nbot tom easy\n")
      .contains("rex (easy), sid (hard), tom (easy).")
    expect send("ann", "bot uma easy\n") == "! That room is full.\n"
    expect send("bob", "join den bob\n") == "! That room is full.\n"
    expect send("ann", "help\n").contains("bot NAME easy")
  })
}

test "anyone can dismiss a computer between games, and nobody else" with scenarios {
  with_server(() => {
    expect send("ann", "dismiss sid\n").contains("! You aren't in a room.")
    _ = send("ann", "join den ann\nbot rex easy\nbot sid hard\nbot tom easy\n")
    for line in ["dismiss ann", "dismiss uma", "dismiss r-x", "dismiss", "dismiss rex sid"] {
      expect send("ann", "{line}\n") == "! No computer player here has that name.\n"
    }

    expect send("ann", "dismiss SID\n") == "sid has left.\n"
    expect send("bob", "join den bob\n").contains("Here: ann, rex (easy), tom (easy), bob.")
    expect send("bob", "dismiss rex\n") == "rex has left.\n"
    expect receive("ann").ends_with("\nrex has left.\n")

    _ = send("ann", "start\n")
    for line in ["dismiss tom", "dismiss uma", "bot uma easy", "bot tom hard"] {
      expect send("ann", "{line}\n") == under_way
    }

    expect send("ann", "help\n").contains("dismiss NAME")
  })
}

test "of people and computers who are seated at once, four get a seat" with scenarios {
  with_server(() => {
    gather("den", ["ann", "bob"])
    lines: List<(Text, Text)> = [
      ("ann", "bot rex easy\nbot sid easy\n"),
      ("bob", "bot rex hard\nbot tom hard\n"),
      ("cy", "join den cy\n"),
    ]
    replies = simulate(only: [], () => tasks.map(lines, ((name, line)) => send(name, line)))
    expect replies.join("").count("! ") == 3
    here = between(send("ann", "look\n").lines().last() else "", "Here: ", ".")
    expect here.count(", ") == 3 and here.count("rex") <= 1
  })
}

test "the room goes with its computers when no person has a seat" with scenarios {
  with_server(() => {
    alone = "\nbob sits down. Here: bob. A game needs 2 to 4.\n"
    _ = start_game(["ann"], computers: ["rex easy", "sid hard"], order: "rex, ann, sid")
    expect send("ann", "leave\n") == "You have left den.\n"
    expect send("bob", "join den bob\n").ends_with(alone)

    expect send("ann", "join attic ann\nbot rex easy\nbot sid hard\n").contains("sid (hard) sits")
    close("ann")
    expect send("bob", "leave\njoin attic bob\n").ends_with(alone)
  })
}

test "a game against a computer is kept for ten minutes after its person is cut off"
    with scenarios {
  with_server(() => {
    rejoin = start_game(["ann"], computers: ["rex easy"], order: "rex, ann").rejoin["ann"]
    board = send("ann", "look\n")
    close("ann")
    wait(9m)
    expect send("ann", rejoin).ends_with("ann is back.\n{board}")
    close("ann")
    wait(11m)
    expect is_refused_as_wrong_key("ann", rejoin)
    expect send("bob", "join den bob\n").contains("Here: bob. ")
  })
}

test "a computer can stand in for a player who has left, until that game ends" with scenarios {
  with_server(() => {
    rejoin = start_game(["ann", "bob", "cy"]).rejoin["cy"]
    close("cy")
    _ = receive("ann")
    for name in ["cy", "bob", "ann", "di"] { expect send("ann", "bot {name} hard\n") == under_way }
    _ = send("cy", rejoin + "leave\n")
    for name in ["ann", "bob"] { _ = receive(name) }

    board = send("ann", "look\n")
    news = "A computer (hard) takes over for cy.\n"
    expect send("ann", "bot cy hard\n") == news and receive("bob") == news and receive("cy") == ""
    expect send("ann", "look\n") == board
    expect send("bob", "bot cy easy\n") == under_way
    expect is_refused_as_wrong_key("during", rejoin)

    var told = ""
    for _ in 0..12 {
      told += send("ann", "refold A\n")
      _ = send("bob", "refold A\n")
    }

    told += send("ann", "refold A\n")
    expect told.contains("\ncy ") and not told.contains("skipped") and not told.contains("for cy")
    expect told.contains("Type start to play again.")
    expect is_refused_as_wrong_key("after", rejoin)
    expect between(send("ann", "look\n"), "Here: ", ".") is "ann, bob" | "bob, ann"
    expect send("cy", "join den cy\n").contains("cy sits down.")
  })
}

test "a stand-in restarts nobody's three minutes, and only one comes if two ask at once"
    with scenarios {
  with_server(() => {
    [first, second, third] = start_game(["ann", "bob", "cy"]).order else panic("three players")
    _ = send(second, "leave\n")
    wait(3m)
    replies =
      simulate(only: [], () => tasks.map([first, third], name => send(name, "bot {second} easy\n")))
    expect replies.all(reply => reply.count("takes over") == 1)
    expect replies.count(reply => reply.contains(under_way)) == 1
    expect send(third, "skip\n").starts_with("{first}'s turn is skipped.\n{second} ")
  })
}

test "a stand-in isn't company" with scenarios {
  with_server(() => {
    _ = start_game(["ann", "bob"])
    _ = send("bob", "leave\n")
    expect send("ann", "bot bob easy\nleave\n").ends_with("for bob.\nYou have left den.\n")
    expect send("bob", "join den bob\n").contains("Here: bob. ")
  })
}

test "a line may have 256 bytes, and no more" with scenarios {
  with_server(() => {
    gather("den", ["ann"])
    expect send("ann", "look".pad_end(256) + "\n").starts_with("Here: ann.")
    reply = write_bytes("ann", "look".pad_end(257) + "\n", 1s)
    expect reply.bytes() == "That line is too long.\n" and reply.is_closed()
  })
}

test "a client that stops for a minute partway through a line is disconnected" with scenarios {
  with_server(() => {
    gather("den", ["ann", "bob"])
    expect send("bob", "loo") == ""
    wait(50s)
    expect receive("ann") == ""
    wait(10s)
    expect receive("ann") == "bob has left.\n"
  })
}

test "a client that sends a huge line is disconnected, and its room is told" with scenarios {
  with_server(() => {
    gather("den", ["ann", "bob"])
    expect send("bob", "x".repeat(300) + "\n") == "That line is too long.\n"
    expect receive("ann") == "bob has left.\n"
  })
}

test "a shutdown doesn't wait for an idle client" with scenarios {
  with_server(() => {
    gather("den", ["ann"])
    since = checkpoint()
    send_sigterm()
    expect since.exit_codes() == [0]
    elapsed_ms = checkpoint().at - since.at
    expect elapsed_ms < 1000
  })
}

// ## Silence

const warning = "You've been silent for 25 minutes. Press Enter within 5 more to stay connected.\n"
const too_silent = "You've been silent for too long.\n"
const hung_up = "(hung up)"

// Listens until `end` after `start`. Returns each line that arrives, and the hang-up if there is
// one, with its time since `start` to the nearest minute.
fn listen(name: Str, start: MonotonicTime, end: Duration) -> List<(Duration, Text)> {
  var heard = List<(Duration, Text)>()
  while Clock.monotonic() < start + end {
    left = start + end - Clock.monotonic()
    reply = write_bytes_until(name, "", left, sofar => sofar.bytes().ends_with("\n"))
    at = 1m * ((Clock.monotonic() - start + 30s).seconds() / 60)
    for line in reply.bytes().utf8_lossy().lines() { heard.push((at, "{line}\n")) }
    if reply.is_closed() {
      heard.push((at, hung_up))
      break
    }
  }

  heard
}

test "a player who waits for friends is warned once, and nobody else hears of it" with scenarios {
  with_server(() => {
    start = Clock.monotonic()
    gather("den", ["ann"])
    expect listen("ann", start, 20m) == []
    gather("den", ["bob"])
    expect receive("ann").starts_with("bob sits down.")
    expect listen("ann", start, 27m) == [(25m, warning)] and receive("bob") == ""
    gather("den", ["cy"])
    expect receive("ann") == receive("bob")
    expect listen("ann", start, 31m) == [(30m, too_silent), (30m, hung_up)]
    expect receive("bob") == "ann has left.\n" and receive("cy") == "ann has left.\n"
  })
}

test "a blank line after the warning starts both times afresh" with scenarios {
  with_server(() => {
    start = Clock.monotonic()
    gather("den", ["ann"])
    expect listen("ann", start, 29m) == [(25m, warning)]
    expect send("ann", "\n") == "" and listen("ann", start, 31m) == []
    expect send("bob", "join den bob\n").contains("Here: ann, bob.")
    _ = send("bob", "quit\n")
    _ = receive("ann")
    expect listen("ann", start, 60m) == [(54m, warning), (59m, too_silent), (59m, hung_up)]
  })
}

test "a client that never sends anything is warned too" with scenarios {
  with_server(() => {
    start = Clock.monotonic()
    expect receive("eve").starts_with("The Nervous Spellbook")
    expect listen("eve", start, 31m) == [(25m, warning), (30m, too_silent), (30m, hung_up)]
  })
}

test "a player who is silent during a game is warned, and can rejoin after the hang-up"
    with scenarios {
  with_server(() => {
    rejoin = start_game(["ann"], computers: ["rex easy"], order: "rex, ann").rejoin["ann"]
    board = send("ann", "look\n")
    start = Clock.monotonic()
    expect listen("ann", start, 31m) == [(25m, warning), (30m, too_silent), (30m, hung_up)]
    wait(1m)
    expect send("new", rejoin).ends_with("ann is back.\n{board}")
  })
}

test "a client that sends a line every 24 minutes is never warned" with scenarios {
  with_server(() => {
    for line in ["", "help", "abracadabra", "join den ann", ""] {
      _ = send("ann", "{line}\n")
      expect listen("ann", Clock.monotonic(), 24m) == []
    }
  })
}

test "a client that has been warned can still quit, or hear of a shutdown" with scenarios {
  with_server(() => {
    gather("den", ["ann", "bob"])
    wait(26m)
    expect receive("ann") == warning and receive("bob") == warning
    reply = write_bytes("ann", "quit\n", 1s)
    expect reply.bytes() == "The book sighs with relief.\n" and reply.is_closed()
    send_sigterm()
    expect receive("bob") == "ann has left.\nThe server is shutting down.\n"
  })
}

test "help gives the limit on silence, and how to stay" with scenarios {
  with_server(() => {
    help = send("ann", "help\n")
    expect help.contains("30 minutes") and help.contains("A blank line is enough")
  })
}

type Whereabouts = outside | between_games | playing

// What happens after a wait. A slow line takes over half an hour, at a byte every 50 seconds.
type Deed = news | blank_line | refused_line | good_line | slow_line | unfinished_line
type Minutes = Int where 1 <= it <= 31
data Lull { minutes: Minutes, then: Deed }

// All that's due to a client between two points of one silence, in minutes.
fn due_between(from: Int, to: Int) -> List<(Duration, Text)> {
  due: List<(Duration, Text)> = [(25m, warning), (30m, too_silent), (30m, hung_up)]
  due.filter(((at, _)) => 1m * from < at <= 1m * to)
}

test "wherever a client is, and whatever it's told, only its own silence gets it warned and dropped" (
  whereabouts: Whereabouts,
  lulls: [Lull; 5],
) with scenarios {
  set_time_limit(120s)
  with_server(() => {
    // Bob's connection is replaced before it can time out, which is also news for ann.
    rejoin = sit_down("den", "bob")
    _ = send("ann", match whereabouts {
      :outside => ""
      :between_games => "join den ann\n"
      :playing => "join den ann\nstart\n"
    })

    var spoke_at = Clock.monotonic(), silent = 0, bobs = 0
    for lull in lulls {
      for _ in 0..lull.minutes {
        expect listen("ann", spoke_at, 1m * (silent + 1) + 10s) == due_between(silent, silent + 1)
        silent += 1
        if silent == 30 { return }
        if silent % 10 == 1 or lull.then is :news {
          bobs += 1
          _ = send("bob{bobs}", rejoin)
          expect receive("ann") == if whereabouts is :outside { "" } else { "bob is back.\n" }
        }
      }

      match lull.then {
        :news => continue
        :blank_line => expect send("ann", "\n") == ""
        :refused_line => expect send("ann", "abracadabra\n").starts_with("! ")
        :good_line => expect send("ann", "help\n") == guide.help
        :slow_line => {
          for i in 0..40 {
            if i % 10 == 0 { _ = send("bob{bobs}", "\n") }
            expect write_bytes("ann", " ", 50s).bytes().is_empty()
          }

          expect send("ann", "\n") == ""
        }
        :unfinished_line => {
          expect send("ann", "loo") == ""
          expect listen("ann", Clock.monotonic(), 2m) == [(1m, too_silent), (1m, hung_up)]
          return
        }
      }

      spoke_at = Clock.monotonic()
      silent = 0
    }
  })
}

test "a warning that comes late, as after a pause of the server, still gives five minutes"
    with scenarios {
  pause = each(27m, 31m, 2h)
  with_server(() => {
    gather("den", ["ann"])
    wait(pause, jumps: 1)
    expect listen("ann", Clock.monotonic(), 6m) == [(0m, warning), (5m, too_silent), (5m, hung_up)]
  })
}
