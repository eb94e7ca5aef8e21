// Tries the built server on real sockets: 200 players play 50 whole games at once, each with all
// twelve sheets in the book, and try every cast that they can. Then one player plays three hard
// computers.
import exec
import net
import settings
import tasks
import unix

const rooms = 50

type Player { socket: net.Conn, unread: Text = "", ending: Text = "" }

fn Player.type_line(self, line: Str) { @socket.add("{line}\n".bytes) }

// Returns all that arrives up to the end of the first line with one of the wanted words.
fn Player.read_until(edit self, wanted: [Str]) -> Text {
  var text = ""
  loop {
    (line, rest) = @unread.cut('\n')
    if rest is some(later) {
      if line.starts_with("! ") { panic("the server said {line}") }
      text.add("{line}\n")
      is_wanted = wanted.any(words => line.contains(words))
      @unread = "{later}"
      if is_wanted { return text }
    } else {
      @unread.add((@socket.next() else panic("the server hung up")).utf8_lossy())
    }
  }
}

// Empties the hand into the book, and then casts the first opening that isn't spent.
fn choose_move(board: Str) -> Text {
  rows = board.lines().map(line => line.words().list())
  for row in rows {
    if row is [letter, "outside:", ..] { return "insert {letter} 1" }
  }

  for row in rows {
    if row is [number, _, _, _, "|", _, _, _] { return "cast {number}" }
  }

  "refold a"
}

// Tries each opening that the latest board shows in full, unless it's spent. A player's first text
// may also have the board from the start of the game.
fn try_casts(edit player: Player, text: Str) {
  board = text.split_text("-- Turn ").last() else panic("there's a board")
  for row in board.lines().map(line => line.words().list()) {
    if row is [number, _, _, left, "|", right, _, _] and left != "?" and right != "?" {
      player.type_line("try cast {number}")
      spell = "opens the book at {number}: {left} | {right}\n".replace("*", "")
      if not player.read_until(["Scores: "]).contains(spell) { panic("a try has the wrong spell") }
    }
  }
}

// Plays until the game ends, and returns the final scores and the winner.
fn play(edit player: Player) -> Text {
  loop {
    text = player.read_until(["Your turn", "snaps shut"])
    if text.contains("snaps shut") { return player.read_until(["Type start"]) }
    try_casts(edit player, text)
    player.type_line(choose_move(text))
  }
}

fn play_in_room(port: net.Port, room: Int) {
  var players = List<Player>()
  for seat in 0..4 {
    var player = Player { socket: net.connect("127.0.0.1", port) }
    player.type_line("join room{room} player{seat}")
    _ = player.read_until(["player{seat} sits down"])
    players.push(player)
  }

  players[0].type_line("start")
  tasks.each(edit players, (_, player) => { player.ending = play(edit player) })
  if not players.all(
    player => player.ending == players[0].ending and player.ending.contains(" win")
  ) {
    panic("the players disagree about the result")
  }
}

// A reply has three computers' moves in it. A busy machine can hold up any one, so this goes by the
// median.
fn play_alone(port: net.Port) {
  var player = Player { socket: net.connect("127.0.0.1", port) }, waits = List<Duration>()
  player.type_line("join alone ann\nbot rex hard\nbot sid hard\nbot tom hard")
  for _ in 0..20 {
    var line = "start"
    loop {
      asked_at = Clock.monotonic()
      player.type_line(line)
      text = player.read_until(["Your turn", "to play again"])
      waits.push(Clock.monotonic() - asked_at)
      if text.contains("snaps shut") { break }
      line = choose_move(text)
    }
  }

  median = waits.sorted()[waits.size / 2]
  if median > 3 * 20ms { panic("three computers took {median} to move") }
}

fn main() {
  program = Env.get("PROGRAM") else panic("PROGRAM isn't set")
  port = settings.port("PORT") else panic("PORT isn't set")
  command = exec.any_program(program, ["--listen", "127.0.0.1:{port}"])
  :started(server) = exec.start(command, exec.Start { output: :pipe, error: :inherit })
    else panic("the server didn't start")
  if Exec.stream(server, :output)?.next() is none { panic("the server didn't start") }

  _ = tasks.map_index(rooms, room => play_in_room(port, room))
  play_alone(port)

  // On Windows, :term is a kill.
  stopped = exec.stop(server, :term, 10s)
  if stopped is not :exited(0) and Process.system() is not :windows {
    panic("the server didn't stop cleanly")
  }
}
