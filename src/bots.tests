// Scenes with computer players: seating them, playing them, and having them stand in.
import tasks
import server/scenarios { close, wait }
import ./testing/scene { gather, is_refused_as_wrong_key, receive, send, start_game, with_server }
import ./testing/wording { between }

const under_way = "! A game is already under way in that room.\n"

// Answers every turn with a refold, and returns all that was told, up to the end of the game.
fn refold_to_the_end(name: Str, take told: Text) -> Text {
  while told.ends_with("cast OPENING.\n") { told += send(name, "refold A\n") }
  expect told.ends_with("!\nType start to play again.\n")
  told
}

test "one person can play a computer, whoever is first, and then again" with scenarios {
  order = each("ann, rex", "rex, ann")
  level = each("easy", "hard")
  with_server(() => {
    game = start_game(["ann"], computers: ["rex {level}"], order: order)
    told = refold_to_the_end("ann", game.opening)
    expect told.count("Waiting for") == (if order == "ann, rex" { 0 } else { 1 })
    expect not told.contains("skipped") and not told.contains("({level})")

    // A row has a word for each page, and ann is only ever told rex's once they're opened.
    for row in told.lines().map(line => line.words().list()) {
      if row is [_, _, "rex", page, "|", ..] | [_, "rex", page, "|", "(cover)"] {
        expect page == "?" or (not page.ends_with("*") and told.contains(": {page} | "))
      }

      if row is [_, _, _, _, "|", page, _, "rex", ..] | ["(cover)", "|", page, _, "rex"] {
        expect page == "?" or (not page.ends_with("*") and told.contains(" | {page}\n"))
      }
    }

    expect send("ann", "look\n").contains("rex ({level})")
    expect refold_to_the_end("ann", send("ann", "start\n")).contains("\nrex ")
  })
}

test "a computer that's first moves at once, under the first board" with scenarios {
  with_server(() => {
    told = start_game(["ann"], computers: ["rex easy", "sid hard"], order: "rex, sid, ann").opening
    (first_board, rest) = told.cut_text("Waiting for rex.\n")
    expect first_board.contains("-- Turn 1 of 36 --")
    expect rest is some(moves) and moves.starts_with("rex ") and moves.contains("\nsid ")
    expect told.count("Waiting for") == 1 and told.count("-- Turn") == 2
    expect told.contains("-- Turn 3 of 36 --") and told.ends_with("cast OPENING.\n")
  })
}

test "a computer is seated, and refused, as a person is" with scenarios {
  with_server(() => {
    expect send("ann", "bot rex easy\n").contains("! You aren't in a room.")
    gather("den", ["ann"])
    for line in ["bot", "bot rex", "bot rex medium", "bot r-x easy"] {
      expect send("ann", "{line}\n") == "! Type bot NAME easy or bot NAME hard.\n"
    }

    expect send("ann", "bot ANN hard\n") == "! Someone in that room has that name.\n"
    expect send("ann", "bot rex easy\n")
      == "rex (easy) sits down. Here: ann, rex (easy). Type start when you're all here.\n"
    expect send("bob", "join den rex\n").ends_with("! Someone in that room has that name.\n")
    expect send("ann", "bot sid hard\nbot tom easy\n")
      .contains("rex (easy), sid (hard), tom (easy).")
    expect send("ann", "bot uma easy\n") == "! That room is full.\n"
    expect send("bob", "join den bob\n") == "! That room is full.\n"
    expect send("ann", "help\n").contains("bot NAME easy")
  })
}

test "anyone can dismiss a computer between games, and nobody else" with scenarios {
  with_server(() => {
    expect send("ann", "dismiss sid\n").contains("! You aren't in a room.")
    _ = send("ann", "join den ann\nbot rex easy\nbot sid hard\nbot tom easy\n")
    for line in ["dismiss ann", "dismiss uma", "dismiss r-x", "dismiss", "dismiss rex sid"] {
      expect send("ann", "{line}\n") == "! No computer player here has that name.\n"
    }

    expect send("ann", "dismiss SID\n") == "sid has left.\n"
    expect send("bob", "join den bob\n").contains("Here: ann, rex (easy), tom (easy), bob.")
    expect send("bob", "dismiss rex\n") == "rex has left.\n"
    expect receive("ann").ends_with("\nrex has left.\n")

    _ = send("ann", "start\n")
    for line in ["dismiss tom", "dismiss uma", "bot uma easy", "bot tom hard"] {
      expect send("ann", "{line}\n") == under_way
    }

    expect send("ann", "help\n").contains("dismiss NAME")
  })
}

test "of people and computers who are seated at once, four get a seat" with scenarios {
  with_server(() => {
    gather("den", ["ann", "bob"])
    lines: List<(Text, Text)> = [
      ("ann", "bot rex easy\nbot sid easy\n"),
      ("bob", "bot rex hard\nbot tom hard\n"),
      ("cy", "join den cy\n"),
    ]
    replies = simulate(only: [], () => tasks.map(lines, ((name, line)) => send(name, line)))
    expect replies.join("").count("! ") == 3
    here = between(send("ann", "look\n").lines().last() else "", "Here: ", ".")
    expect here.count(", ") == 3 and here.count("rex") <= 1
  })
}

test "the room goes with its computers when no person has a seat" with scenarios {
  with_server(() => {
    alone = "\nbob sits down. Here: bob. A game needs 2 to 4.\n"
    _ = start_game(["ann"], computers: ["rex easy", "sid hard"], order: "rex, ann, sid")
    expect send("ann", "leave\n") == "You have left den.\n"
    expect send("bob", "join den bob\n").ends_with(alone)

    expect send("ann", "join attic ann\nbot rex easy\nbot sid hard\n").contains("sid (hard) sits")
    close("ann")
    expect send("bob", "leave\njoin attic bob\n").ends_with(alone)
  })
}

test "a game against a computer is kept for ten minutes after its person is cut off"
    with scenarios {
  with_server(() => {
    rejoin = start_game(["ann"], computers: ["rex easy"], order: "rex, ann").rejoin["ann"]
    board = send("ann", "look\n")
    close("ann")
    wait(9m)
    expect send("ann", rejoin).ends_with("ann is back.\n{board}")
    close("ann")
    wait(11m)
    expect is_refused_as_wrong_key("ann", rejoin)
    expect send("bob", "join den bob\n").contains("Here: bob. ")
  })
}

test "a computer can stand in for a player who has left, until that game ends" with scenarios {
  with_server(() => {
    rejoin = start_game(["ann", "bob", "cy"]).rejoin["cy"]
    close("cy")
    _ = receive("ann")
    for name in ["cy", "bob", "ann", "di"] { expect send("ann", "bot {name} hard\n") == under_way }
    _ = send("cy", rejoin + "leave\n")
    for name in ["ann", "bob"] { _ = receive(name) }

    board = send("ann", "look\n")
    news = "A computer (hard) takes over for cy.\n"
    expect send("ann", "bot cy hard\n") == news and receive("bob") == news and receive("cy") == ""
    expect send("ann", "look\n") == board
    expect send("bob", "bot cy easy\n") == under_way
    expect is_refused_as_wrong_key("during", rejoin)

    var told = ""
    for _ in 0..12 {
      told += send("ann", "refold A\n")
      _ = send("bob", "refold A\n")
    }

    told += send("ann", "refold A\n")
    expect told.contains("\ncy ") and not told.contains("skipped") and not told.contains("for cy")
    expect told.contains("Type start to play again.")
    expect is_refused_as_wrong_key("after", rejoin)
    expect between(send("ann", "look\n"), "Here: ", ".") is "ann, bob" | "bob, ann"
    expect send("cy", "join den cy\n").contains("cy sits down.")
  })
}

test "a stand-in restarts nobody's three minutes, and only one comes if two ask at once"
    with scenarios {
  with_server(() => {
    [first, second, third] = start_game(["ann", "bob", "cy"]).order else panic("three players")
    _ = send(second, "leave\n")
    wait(3m)
    replies =
      simulate(only: [], () => tasks.map([first, third], name => send(name, "bot {second} easy\n")))
    expect replies.all(reply => reply.count("takes over") == 1)
    expect replies.count(reply => reply.contains(under_way)) == 1
    expect send(third, "skip\n").starts_with("{first}'s turn is skipped.\n{second} ")
  })
}

test "a stand-in isn't company" with scenarios {
  with_server(() => {
    _ = start_game(["ann", "bob"])
    _ = send("bob", "leave\n")
    expect send("ann", "bot bob easy\nleave\n").ends_with("for bob.\nYou have left den.\n")
    expect send("bob", "join den bob\n").contains("Here: bob. ")
  })
}
