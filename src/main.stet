// spellbook --listen HOST:PORT
//
// The Nervous Spellbook, a card game that players reach with any line-by-line TCP client.
import cli
import net
import tasks
import server/listener
import ./computer
import ./game
import ./lobby { Shared }
import ./page
import ./room
import ./talk

// **Secrets.** A page is read only to show a seat its own view or to choose a computer's move, and
// opened only by a player's move.
claim never uses page.Page.seen_by except [
  room.Room.show_view,
  room.Room.show_forecast,
  computer.choose,
]

claim never uses page.Page.open except [room.Room.play]

// **Turns.** Every move starts in `act` or `leave`, whose claims say whose move it may be.
claim never uses game.Game.play except [room.Room.act, room.Room.leave]

// An exception covers all that it calls, so those two could still reach the game directly. But
// their claims about computers and starts watch only `Room.play`, so every move has to pass there
// too.
claim never uses game.Game.play except [room.Room.play]

data Options is cli.Cli {
  listen: net.Address,  // where players connect
}

// The exit code is 2 for a bad option, and 1 for any other failure.
fn main() {
  Options { listen: address } = cli.read<Options>("spellbook")
  with Shared = lobby.new() {
    has_listened = listener.serve(
      address.host,
      address.port,
      talk.options,
      port => Console.line("listening on {address.line_with_port(port)}"),
      connection => talk.handle_connection(edit connection),
      talk.send_goodbye,
    )
    if not has_listened { tasks.quit(1) }
  }
}
