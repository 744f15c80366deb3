// Carries lines between one connection and its session.
import net
import tasks
import server/listener { Connection, EndReason }
import ./reply { Goodbye, Reply }
import ./request { max_line_size }
import ./session { Session }

pub const options: listener.Options = listener.Options {
  shutdown_timeout: 4s,
  idle_timeout: 10m,  // This is long because a connection's catalogs end with it.
  read_timeout: 60s,
  files_per_connection: 0,
  memory_per_connection: 4 << 20,
  limits: tasks.Limits { cpu: :per_slice(10s), memory: 1 << 30 },
}

pub fn handle_connection(edit connection: Connection) {
  var session = Session()
  loop {
    connection.mark_idle()
    line = connection.read_line(max_line_size)
    var replies = List<Reply>()

    // This closes the connection, since the client may be speaking some other protocol.
    session.receive(line, edit replies) catch e { return connection.send(goodbye(e.reason)) }
    for each in replies { connection.send(each.line()) }
  }
}

fn goodbye(reason: Str) -> Text { Reply.goodbye(Goodbye { reason }).line() }

// The listener calls this whenever a connection ends, unless handle_connection returned normally.
pub fn send_goodbye(socket: net.Conn, end: EndReason) {
  reason = match end {
    :full => "the server is full"
    :draining => "the server is shutting down"
    :idle => "the connection was silent for too long"
    :too_long => "a line was over {max_line_size} bytes"
    :stopped(_) | :closed | :aborted => return
  }

  _ = Net.write(socket, goodbye(reason))
}
