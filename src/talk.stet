// Handles one connection: it reads each command, carries it out and sends the reply.
import net
import tasks
import server/listener
import ./protocol
import ./errors { ErrorReply }
import ./session { Session }
import ./wire

const max_line_size = 65_536

// Text is set in pieces of this size, so that a chunk of any size needs little memory.
const piece_size = 4096

// The listener shares out half of the server's memory, so this gives each client a GiB.
const memory_per_place = 512 << 20

// A book takes a few MB, but a connection that fills every quota takes about 540. This has to stay
// under three quarters of a GiB, where a full server would begin to refuse memory to everyone.
const max_memory = 640 << 20

// A client that's being dropped has had its pause, and doesn't get another for its last shapes.
const goodbye_timeout = 5s

pub fn listener_options() -> listener.Options {
  options = listener.Options {
    idle_timeout: wire.check_interval,  // It's wire that decides when a pause is too long.
    evict_when_full: :never,
    shutdown_timeout: 4s,
    files_per_connection: 0,
    memory_per_connection: memory_per_place,
    limits: tasks.Limits { cpu: :per_slice(10s), memory: max_memory },
  }

  // Without an exact number, every core takes a few clients even if they don't fit.
  listener.Options { ..options, max_connections: options.effective_max_connections() }
}

type Conversation {
  proof: Session = Session(),
  unread_text: u64 = 0,  // the bytes that a TEXT command still has to send
  out: Text = "",        // replies that haven't been sent yet
}

// Only a port could carry state from one connection to another, and this list has none of our own.
pub fn handle_connection(edit connection: listener.Connection) uses network.io, tasks, Clock, Log {
  var conversation = Conversation {}
  conversation.serve_commands(edit connection) catch reason {
    match reason {
      :closed => conversation.end(connection)

      // The client can still read, so its held letters get their shapes before the goodbye.
      :idle | :draining | :full => {
        conversation.proof.settle(edit conversation.out)
        tasks.limit_waits(goodbye_timeout, () => conversation.send(edit connection))
        connection.mark_idle()  // Or the listener would take the reply as cut off, and reset.
        fail reason
      }
      :too_long | :stopped(_) | :aborted => fail reason
    }
  }

  conversation.send(edit connection)
  wire.wait_until_delivered(edit connection)
}

// Returns after a command that ends the connection.
fn Conversation.serve_commands(edit self, edit connection: listener.Connection) {
  loop {
    connection.mark_idle()  // A shutdown doesn't wait for a connection that is between commands.
    @serve_command(edit connection) catch ErrorReply(error) {
      if error.reason.ends_connection { @proof.settle(edit @out) }
      @out.add(error.line())
      if error.reason.ends_connection { return }
    }

    @send(edit connection)
  }
}

// A client that has stopped sending may still be reading, so the end of its input is a flush.
fn Conversation.end(edit self, connection: listener.Connection) {
  @proof.settle(edit @out)  // The flush is refused if the text ends inside a character.
  if @proof.owes_report {
    @flush(protocol.default_max_pairs) catch error { @out.add(error.line()) }
  }

  if @unread_text > 0 or connection.buffered_size() > 0 {
    @out.add(ErrorReply(:cut_short, "the input ended in the middle of a command").line())
  }
}

fn Conversation.serve_command(edit self, edit connection: listener.Connection) {
  line = wire.read_line(edit connection, max_line_size) catch :too_long {
    fail ErrorReply(:too_long, "a line has at most {max_line_size} bytes")
  }

  match protocol.parse(line) else return {
    :define(definition) => @proof.define(definition)
    :line(text) => for piece in text.chunks(piece_size) { @feed(edit connection, piece) }
    :text(size) => {
      @unread_text = size
      while @unread_text > 0 {
        piece = wire.read_some(edit connection, Int(min(@unread_text, piece_size)))
        @unread_text -= u64(piece.size)
        @feed(edit connection, piece)
      }
    }
    :flush(max_pairs) => return @flush(max_pairs)
  }

  @out.add("OK\n")
}

fn Conversation.feed(edit self, edit connection: listener.Connection, piece: [u8]) {
  @proof.feed(piece, edit @out)
  @send(edit connection)
}

fn Conversation.flush(edit self, max_pairs: u32) {
  @proof.flush(max_pairs, edit @out)
  @out.add("OK\n")
}

fn Conversation.send(edit self, edit connection: listener.Connection) {
  if @out.is_empty() { return }
  wire.send(edit connection, @out)
  @out.clear()
}

// These are constants so that a server that's short of memory can still send them.
const full_line = ErrorReply(:full, "the server has no room, so try again later").line()
const idle_line = ErrorReply(:idle, "the connection was silent for too long").line()
const stopping_line = ErrorReply(:stopping, "the server is shutting down").line()

// The listener calls this whenever a connection ends, unless handle_connection returned normally.
pub fn send_goodbye(socket: net.Conn, reason: listener.EndReason) {
  match reason {
    :full => _ = Net.write(socket, full_line)
    :idle => _ = Net.write(socket, idle_line)
    :draining => _ = Net.write(socket, stopping_line)
    :too_long | :stopped(_) | :closed | :aborted => {}
  }
}
