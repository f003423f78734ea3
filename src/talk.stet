// Handles one connection: it reads each command, carries it out and sends the reply.
import net
import tasks
import server/listener
import ./font { Font }
import ./protocol
import ./rejection { Rejection }

const max_line_size = 65_536

pub const options: listener.Options = listener.Options {
  idle_timeout: 10m,  // The font is lost with its connection, so a designer gets time to think.
  read_timeout: 60s,
  shutdown_timeout: 4s,
  files_per_connection: 0,
  memory_per_connection: 128 << 20,
  limits: tasks.Limits { cpu: :per_slice(10s), memory: 512 << 20 },
}

pub fn handle_connection(edit connection: listener.Connection) {
  var draft = Font()
  loop {
    connection.mark_idle()  // A shutdown doesn't wait for a connection that is between commands.
    serve_command(edit connection, edit draft) catch Rejection(refusal) {
      connection.send(refusal.reply())
      if refusal.reason.ends_connection { return }
    }
  }
}

fn serve_command(edit connection: listener.Connection, edit draft: Font) {
  line = connection.read_line(max_line_size) catch :too_long {
    fail Rejection(:too_long, "a line has at most {max_line_size} bytes")
  }

  match protocol.parse(line) else return {
    :define(definition) => draft.define(definition)
  }

  connection.send("OK\n")
}

// The listener calls this whenever a connection ends, unless handle_connection returned normally.
pub fn send_goodbye(socket: net.Conn, reason: listener.EndReason) {
  match reason {
    :full => _ = Net.write(socket, "ERR full the server has no room, so try again later\n")
    :idle => _ = Net.write(socket, "ERR idle the connection was silent for too long\n")
    :draining => _ = Net.write(socket, "ERR stopping the server is shutting down\n")
    :too_long | :stopped(_) | :closed | :aborted => {}
  }
}
