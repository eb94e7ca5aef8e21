// Scenes of players who are cut off, or who keep the others waiting.
import tasks
import server/scenarios { close, wait, write_bytes }
import ./testing/scene {
  Started, gather, is_refused_as_wrong_key, receive, refold_in_turn, send, start_game, with_server,
}

// ## Getting a seat back

test "a player who is cut off gets their seat back, and only with their key" with scenarios {
  with_server(() => {
    rejoin = start_game(["ann", "bob"]).rejoin["ann"]
    board = send("ann", "look\n")
    close("ann")
    expect receive("bob") == "ann has lost their connection, and may come back.\n"
    expect send("bob", rejoin).starts_with("! You're already in a room.")
    expect send("eve", "join den ann\n").ends_with("! A game is already under way in that room.\n")
    reply = write_bytes("eve", "rejoin den {"0".repeat(32)}\nlook\n", 1s)
    expect reply.bytes().starts_with("! That key doesn't fit") and reply.is_closed()

    expect send("ann", rejoin).ends_with("ann is back.\n{board}")
    expect receive("bob") == "ann is back.\n"

    _ = send("ann", "leave\n")
    expect send("ann", rejoin).starts_with("! That key doesn't fit")
  })
}

test "each player who comes back is shown their own view, in turn or out of it" with scenarios {
  with_server(() => {
    game = start_game(["ann", "bob", "cy"])
    for name in game.order {
      _ = receive(name)
      board = send(name, "look\n")
      close(name)
      expect send(name, game.rejoin[name]).cut('\n').1 == "{name} is back.\n{board}"
    }
  })
}

test "a rejoin line works in capitals, key and all" with scenarios {
  with_server(() => {
    game = start_game(["ann", "bob"])
    [first, _] = game.order else panic("two players")
    board = send(first, "look\n")
    close(first)
    _ = receive("new")
    expect send("new", game.rejoin[first].upper_ascii()) == "{first} is back.\n{board}"
  })
}

test "of several connections that use one key at once, one keeps the seat" with scenarios {
  with_server(() => {
    rejoin = start_game(["ann", "bob"]).rejoin["ann"]
    replies = simulate(only: [], () => tasks.map_index(3, i => write_bytes("ann{i}", rejoin, 1s)))
    kept = List.filled_by(3, i => i).filter(i => not replies[i].is_closed())
    expect kept.size == 1 and send("ann{kept[0]}", "look\n").contains("Your hand")
    expect receive("ann") == "You have rejoined on another connection.\n"
    expect receive("bob") == "ann is back.\n".repeat(3)
  })
}

test "a game is kept for ten minutes after everyone is cut off" with scenarios {
  with_server(() => {
    rejoin = start_game(["ann", "bob"]).rejoin["ann"]
    close("ann")
    close("bob")
    wait(9m)
    expect send("ann", rejoin).contains("Your hand")
    wait(2m)
    expect send("cy", "join den cy\n").ends_with("! A game is already under way in that room.\n")

    close("ann")
    wait(11m)
    expect send("ann", rejoin).contains("! That key doesn't fit")
    expect send("cy", "join den cy\n").contains("Here: cy.")
  })
}

test "those who left or were cut off have no seat in the next game" with scenarios {
  with_server(() => {
    [first, second, third] = start_game(["ann", "bob", "cy"]).order else panic("three players")
    _ = send(third, "leave\n")
    refold_in_turn([first, second], 23)
    close(first)
    expect send(second, "refold a\n").ends_with("Type start to play again.\n")
    expect send(second, "look\n") == "Here: {second}. A game needs 2 to 4.\n"
  })
}

// ## Skipping

test "a slow player can be skipped after three minutes, and once only if two ask at once"
    with scenarios {
  with_server(() => {
    [first, second, third] = start_game(["ann", "bob", "cy"]).order else panic("three players")
    wait(2m)
    _ = send(first, "refold a\n")
    wait(170s)
    expect send(third, "skip\n").contains("! Give them time.")
    wait(10s)
    expect send(second, "skip\n").ends_with("! It's your own turn.\n")

    _ = simulate(only: [], () => tasks.map([first, third], name => send(name, "skip\n")))
    expect receive(second) == "{second}'s turn is skipped.\nWaiting for {third}.\n"
  })
}

test "a player who has been away for three minutes can be skipped in every round" with scenarios {
  with_server(() => {
    [first, second] = start_game(["ann", "bob"]).order else panic("two players")
    close(second)
    expect send(first, "refold a\nskip\n").contains("! Give them time.")
    wait(3m)
    expect send(first, "skip\nrefold a\nskip\n").contains("-- Turn 5 of 36 --")
  })
}

test "the first player gets three minutes, however long the room waited to start" with scenarios {
  with_server(() => {
    gather("den", ["ann"])
    wait(10m)
    _ = send("bob", "join den bob\nstart\n")
    replies = send("ann", "skip\n") + send("bob", "skip\n")
    expect replies.count("! Give them time.") == 1 and replies.count("! It's your own turn.") == 1
  })
}

test "dropping the connection doesn't buy a slow player more time" with scenarios {
  with_server(() => {
    [first, second] = start_game(["ann", "bob"]).order else panic("two players")
    wait(2m)
    close(first)
    wait(1m)
    expect send(second, "skip\n").contains("{first}'s turn is skipped.")
  })
}

test "the first player back has to wait three minutes before they skip anyone" with scenarios {
  with_server(() => {
    game = start_game(["ann", "bob"])
    [first, second] = game.order else panic("two players")
    close(first)
    close(second)
    wait(4m)
    expect send(second, game.rejoin[second]).contains("{second} is back.")
    expect send(second, "skip\n").starts_with("! Give them time.")
    wait(170s)
    expect send(second, "skip\n").starts_with("! Give them time.")
    wait(10s)
    expect send(second, "skip\n").starts_with("{first}'s turn is skipped.")
    _ = send(second, "refold A\n")
    expect send(second, "skip\n").starts_with("{first}'s turn is skipped.")
  })
}

test "a rejoin delays that player's skip even if the drop wasn't noticed, and nobody else's"
    with scenarios {
  with_server(() => {
    game = start_game(["ann", "bob", "cy"])
    [first, second, third] = game.order else panic("three players")
    wait(4m)
    expect send("new", game.rejoin[second]).contains("{second} is back.")
    expect send("new", "skip\n").starts_with("! Give them time.")
    expect send(third, "skip\n").contains("{first}'s turn is skipped.")
  })
}

// ## Results

const play_again = "Type join ROOM NAME to play again.\n"

// What a rejoin is told of a game in the den that ann and bob played without a spell.
fn drawn_result(first: Str, second: Str) -> Text {
  """
    Your game in den has ended.
    -- The candle is out, and the book snaps shut --
      {first}  0
      {second}  0
    {first} and {second} share the win!

    """
}

// Plays a game in the den to its end, with the first player cut off during the last turn.
fn end_game_without_first() -> Started {
  game = start_game(["ann", "bob"])
  [first, second] = game.order else panic("two players")
  refold_in_turn([first, second], 35)
  close(first)
  expect send(second, "refold A\n").contains("inside out.\n\n-- The candle is out")
  game
}

test "a player who is cut off at the end can ask for the result for ten minutes" with scenarios {
  with_server(() => {
    game = end_game_without_first()
    [first, second] = game.order else panic("two players")
    _ = send(second, "quit\n")
    wait(9m)
    _ = receive("new")
    expect send("new", game.rejoin[first]) == drawn_result(first, second) + play_again
    expect send("new", "look\n").starts_with("! You aren't in a room.")
    expect send("new", game.rejoin[first]) == drawn_result(first, second) + play_again
    wait(2m)
    expect is_refused_as_wrong_key("new", game.rejoin[first])
  })
}

test "asking for a result shows nothing of the room's next game, and tells its players nothing"
    with scenarios {
  with_server(() => {
    game = end_game_without_first()
    [first, second] = game.order else panic("two players")
    expect send("cy", "join den cy\nstart\n").contains("The candle is lit")
    _ = receive(second)
    _ = receive("new")
    expect send("new", game.rejoin[first]) == drawn_result(first, second) + play_again
    expect receive(second) == "" and receive("cy") == ""
  })
}

test "a player whose drop wasn't noticed gets the result and their seat, until the next game"
    with scenarios {
  with_server(() => {
    game = start_game(["ann", "bob"])
    [first, second] = game.order else panic("two players")
    refold_in_turn([first, second], 36)
    for name in [first, "new", "newer"] { _ = receive(name) }
    back = "{first} is back.\n"
    roll_call = "Here: {first}, {second}. Type start when you're all here.\n"
    expect send("new", game.rejoin[first]) == drawn_result(first, second) + back + roll_call
    expect receive(second) == back
    last_words = write_bytes(first, "", 1s)
    expect last_words.bytes() == "You have rejoined on another connection.\n"
    expect last_words.is_closed()

    _ = send("new", "start\n")
    board = send("new", "look\n")
    expect board.contains("-- Turn 1 of 36 --")
      and send("newer", game.rejoin[first]) == back + board
  })
}

test "a result isn't given to a player who had left, or for another room's name" with scenarios {
  with_server(() => {
    game = start_game(["ann", "bob", "cy"])
    [first, second, third] = game.order else panic("three players")
    _ = send(third, "leave\n")
    refold_in_turn([first, second], 24)
    expect is_refused_as_wrong_key("a", game.rejoin[third])
    expect is_refused_as_wrong_key("b", game.rejoin[first].replace(" den ", " attic "))
    expect send("c", game.rejoin[first]).contains("Your game in den has ended.")
  })
}

test "a rejoin that races the last move is told the ending once, whichever comes first"
    with scenarios {
  with_server(() => {
    game = start_game(["ann", "bob"])
    [first, second] = game.order else panic("two players")
    refold_in_turn([first, second], 35)
    close(first)
    lines: List<(Text, Text)> = [("new", game.rejoin[first]), (second, "refold A\n")]
    replies = simulate(only: [], () => tasks.map(lines, ((name, line)) => send(name, line)))
    expect (replies[0] + receive("new")).count("share the win!") == 1
  })
}
