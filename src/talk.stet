// Handles one connection: it sends what's in the client's outbox, and runs each line that arrives.
import net
import shared_state
import tasks
import server/listener
import ./command
import ./guide
import ./lobby { Shared }
import ./room { ClientId }
import ./silence

const max_line_size = 256

pub const options: listener.Options = listener.Options {
  idle_timeout: silence.before_warning,
  read_timeout: 60s,
  shutdown_timeout: 4s,
  files_per_connection: 0,
  memory_per_connection: 2 * lobby.max_outbox_size,
  limits: tasks.Limits { cpu: :per_slice(10s), memory: 4 << 20 },
}

// However the connection ends, even in a panic, its Session is dropped, which runs the cleanup.
unique type Session { client: ClientId } cleanup disconnect(client)

fn disconnect(client: ClientId) {
  shared_state.change(Shared, (state, tx) => state.disconnect(edit tx, client))
}

pub fn handle_connection(edit connection: listener.Connection) {
  session = Session { client: shared_state.change(Shared, (state, _) => state.connect()) }
  var heard_at = Clock.monotonic(), is_warned = false
  connection.send(guide.welcome)
  loop {
    outbox = shared_state.change(Shared, (state, _) => state.take_output(session.client))
    connection.send(outbox.text)
    if outbox.is_last { return }

    connection.mark_idle()
    line = connection.read_line_or(
      max_line_size,
      lobby.output_signal(session.client),
      () => shared_state.read(Shared, state => state.has_output(session.client)),
    ) catch :idle {
      // If part of a line has arrived, it's that line's one minute that ran out.
      if is_warned or connection.buffered_size() > 0 { fail listener.EndReason.idle }
      connection.send(guide.silence_warning)
      is_warned = true

      // The timeout counts from the client's last input, and the warning may have come late.
      connection.idle_timeout = Clock.monotonic() - heard_at + silence.after_warning
      continue
    } else continue

    heard_at = Clock.monotonic()
    is_warned = false
    connection.idle_timeout = silence.before_warning
    run_line(session.client, line)
  }
}

// People make typing mistakes, so a line that isn't a command doesn't end the connection.
fn run_line(client: ClientId, line: [u8]) {
  shared_state.change(
    Shared,
    (state, tx) => state.run(edit tx, client, command.parse(line)),
  ) catch refusal {
    shared_state.change(Shared, (state, tx) => state.refuse(edit tx, client, refusal))
  }
}

pub fn send_goodbye(socket: net.Conn, reason: listener.EndReason) {
  match reason {
    :full => _ = Net.write(socket, "The server is full. Try again later.\n")
    :draining => _ = Net.write(socket, "The server is shutting down.\n")
    :idle => _ = Net.write(socket, "You've been silent for too long.\n")
    :too_long => _ = Net.write(socket, "That line is too long.\n")
    :stopped(_) | :closed | :aborted => {}
  }
}
