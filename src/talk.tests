// Scenes of the limits on a connection: how long a line may be, and how long a silence.
import server/scenarios { send_sigterm, wait, write_bytes, write_bytes_until }
import ./testing/scene { gather, receive, send, sit_down, start_game, with_server }

const warning = "You've been silent for 25 minutes. Press Enter within 5 more to stay connected.\n"
const too_silent = "You've been silent for too long.\n"
const hung_up = "(hung up)"

// Listens until `end` after `start`. Returns each line that arrives, and the hang-up if there is
// one, with its time since `start` to the nearest minute.
fn listen(name: Str, start: MonotonicTime, end: Duration) -> List<(Duration, Text)> {
  var heard = List<(Duration, Text)>()
  while Clock.monotonic() < start + end {
    left = start + end - Clock.monotonic()
    reply = write_bytes_until(name, "", left, sofar => sofar.bytes().ends_with("\n"))
    at = 1m * ((Clock.monotonic() - start + 30s).seconds() / 60)
    for line in reply.bytes().utf8_lossy().lines() { heard.push((at, "{line}\n")) }
    if reply.is_closed() {
      heard.push((at, hung_up))
      break
    }
  }

  heard
}

// ## Lines

test "a line may have 256 bytes, and no more" with scenarios {
  with_server(() => {
    gather("den", ["ann"])
    expect send("ann", "look".pad_end(256) + "\n").starts_with("Here: ann.")
    reply = write_bytes("ann", "look".pad_end(257) + "\n", 1s)
    expect reply.bytes() == "That line is too long.\n" and reply.is_closed()
  })
}

test "a client that sends a huge line is disconnected, and its room is told" with scenarios {
  with_server(() => {
    gather("den", ["ann", "bob"])
    expect send("bob", "x".repeat(300) + "\n") == "That line is too long.\n"
    expect receive("ann") == "bob has left.\n"
  })
}

test "a client that stops for a minute partway through a line is disconnected" with scenarios {
  with_server(() => {
    gather("den", ["ann", "bob"])
    expect send("bob", "loo") == ""
    wait(50s)
    expect receive("ann") == ""
    wait(10s)
    expect receive("ann") == "bob has left.\n"
  })
}

// ## Silence

test "a player who waits for friends is warned once, and nobody else hears of it" with scenarios {
  with_server(() => {
    start = Clock.monotonic()
    gather("den", ["ann"])
    expect listen("ann", start, 20m) == []
    gather("den", ["bob"])
    expect receive("ann").starts_with("bob sits down.")
    expect listen("ann", start, 27m) == [(25m, warning)] and receive("bob") == ""
    gather("den", ["cy"])
    expect receive("ann") == receive("bob")
    expect listen("ann", start, 31m) == [(30m, too_silent), (30m, hung_up)]
    expect receive("bob") == "ann has left.\n" and receive("cy") == "ann has left.\n"
  })
}

test "a blank line after the warning starts both times afresh" with scenarios {
  with_server(() => {
    start = Clock.monotonic()
    gather("den", ["ann"])
    expect listen("ann", start, 29m) == [(25m, warning)]
    expect send("ann", "\n") == "" and listen("ann", start, 31m) == []
    expect send("bob", "join den bob\n").contains("Here: ann, bob.")
    _ = send("bob", "quit\n")
    _ = receive("ann")
    expect listen("ann", start, 60m) == [(54m, warning), (59m, too_silent), (59m, hung_up)]
  })
}

test "a client that never sends anything is warned too" with scenarios {
  with_server(() => {
    start = Clock.monotonic()
    expect receive("eve").starts_with("The Nervous Spellbook")
    expect listen("eve", start, 31m) == [(25m, warning), (30m, too_silent), (30m, hung_up)]
  })
}

test "a player who is silent during a game is warned, and can rejoin after the hang-up"
    with scenarios {
  with_server(() => {
    rejoin = start_game(["ann"], computers: ["rex easy"], order: "rex, ann").rejoin["ann"]
    board = send("ann", "look\n")
    start = Clock.monotonic()
    expect listen("ann", start, 31m) == [(25m, warning), (30m, too_silent), (30m, hung_up)]
    wait(1m)
    expect send("new", rejoin).ends_with("ann is back.\n{board}")
  })
}

test "a client that sends a line every 24 minutes is never warned" with scenarios {
  with_server(() => {
    for line in ["", "help", "abracadabra", "join den ann", ""] {
      _ = send("ann", "{line}\n")
      expect listen("ann", Clock.monotonic(), 24m) == []
    }
  })
}

test "a client that has been warned can still quit, or hear of a shutdown" with scenarios {
  with_server(() => {
    gather("den", ["ann", "bob"])
    wait(26m)
    expect receive("ann") == warning and receive("bob") == warning
    reply = write_bytes("ann", "quit\n", 1s)
    expect reply.bytes() == "The book sighs with relief.\n" and reply.is_closed()
    send_sigterm()
    expect receive("bob") == "ann has left.\nThe server is shutting down.\n"
  })
}

test "help gives the limit on silence, and how to stay" with scenarios {
  with_server(() => {
    help = send("ann", "help\n")
    expect help.contains("30 minutes") and help.contains("A blank line is enough")
  })
}

test "a warning that comes late, as after a pause of the server, still gives five minutes"
    with scenarios {
  pause = each(27m, 31m, 2h)
  with_server(() => {
    gather("den", ["ann"])
    wait(pause, jumps: 1)
    expect listen("ann", Clock.monotonic(), 6m) == [(0m, warning), (5m, too_silent), (5m, hung_up)]
  })
}

// ## Any mix of silences

type Whereabouts = outside | between_games | playing

// What happens after a wait. A slow line takes over half an hour, at a byte every 50 seconds.
type Deed = news | blank_line | refused_line | good_line | slow_line | unfinished_line
type Minutes = Int where 1 <= it <= 31
data Lull { minutes: Minutes, then: Deed }

// All that's due to a client between two points of one silence, in minutes.
fn due_between(from: Int, to: Int) -> List<(Duration, Text)> {
  due: List<(Duration, Text)> = [(25m, warning), (30m, too_silent), (30m, hung_up)]
  due.filter(((at, _)) => 1m * from < at <= 1m * to)
}

test "wherever a client is, and whatever it's told, only its own silence gets it warned and dropped" (
  whereabouts: Whereabouts,
  lulls: [Lull; 5],
) with scenarios {
  set_time_limit(120s)
  with_server(() => {
    // Bob's connection is replaced before it can time out, which is also news for ann.
    rejoin = sit_down("den", "bob")
    _ = send("ann", match whereabouts {
      :outside => ""
      :between_games => "join den ann\n"
      :playing => "join den ann\nstart\n"
    })

    var spoke_at = Clock.monotonic(), silent = 0, bobs = 0
    for lull in lulls {
      for _ in 0..lull.minutes {
        expect listen("ann", spoke_at, 1m * (silent + 1) + 10s) == due_between(silent, silent + 1)
        silent += 1
        if silent == 30 { return }
        if silent % 10 == 1 or lull.then is :news {
          bobs += 1
          _ = send("bob{bobs}", rejoin)
          expect receive("ann") == if whereabouts is :outside { "" } else { "bob is back.\n" }
        }
      }

      match lull.then {
        :news => continue
        :blank_line => expect send("ann", "\n") == ""
        :refused_line => expect send("ann", "abracadabra\n").starts_with("! ")
        :good_line => expect send("ann", "help\n") == guide.help
        :slow_line => {
          for i in 0..40 {
            if i % 10 == 0 { _ = send("bob{bobs}", "\n") }
            expect write_bytes("ann", " ", 50s).bytes().is_empty()
          }

          expect send("ann", "\n") == ""
        }
        :unfinished_line => {
          expect send("ann", "loo") == ""
          expect listen("ann", Clock.monotonic(), 2m) == [(1m, too_silent), (1m, hung_up)]
          return
        }
      }

      spoke_at = Clock.monotonic()
      silent = 0
    }
  })
}
