// Reads from a client and writes to it, with one limit on how long it may pause. The listener's
// own timeouts can't give that, since each of them only counts progress in one direction.
import net
import tasks
import server/listener { Connection, EndReason }

// The font is lost with its connection, so a designer gets time to think.
const max_pause = 10m

// A client may read without waking the server, so a wait looks for progress this often.
pub const check_interval = 1s

// A client may send this much, which is more than a long book, before it reads any reply.
const max_unread_input = 16 << 20

pub fn read_line(edit connection: Connection, max_bytes: Size) -> List<u8> {
  read_patiently(edit connection, reader => reader.read_line(max_bytes))
}

pub fn read_some(edit connection: Connection, max_bytes: Size) -> List<u8> {
  read_patiently(edit connection, reader => reader.read_some(max_bytes))
}

// The listener's reads give up after `check_interval`, and consume nothing when they do.
fn read_patiently(
  edit connection: Connection,
  attempt: fn(edit Connection) -> List<u8> fails EndReason,
) -> List<u8> {
  var pause = Pause(connection)
  loop {
    return attempt(edit connection) catch :idle {
      if pause.is_too_long(connection) { fail EndReason.idle }
      continue
    }
  }
}

// This goes on reading while it waits, and leaves that input in the connection's buffer.
pub fn send(edit connection: Connection, bytes: [u8]) {
  var sent = write_some(connection, bytes)
  if sent == bytes.size { return }

  var pause = Pause(connection), is_listening = true
  while sent < bytes.size {
    wants_input = is_listening and connection.buffered_size() < max_unread_input
    to_read: List<net.ConnId> = if wants_input { [connection.socket] } else { [] }
    outcome =
      tasks.limit_waits(check_interval, () => Net.wait_for_any(to_read, [connection.socket]))
    if outcome is :canceled | :malformed { fail EndReason.aborted }
    if wants_input and Net.peek(connection.socket) is :has_input {
      is_listening = receive(edit connection)
      pause = Pause(connection)  // Even the end of the input is progress.
    }

    sent += write_some(connection, bytes[sent..])
    if pause.is_too_long(connection) { fail EndReason.aborted }
  }
}

// Call this before closing, after which the system would soon give up on a client that has paused.
// Any more input is discarded, since the client may not read until it has sent that.
pub fn wait_until_delivered(edit connection: Connection) {
  var pause = Pause(connection), delay = 1ms, is_listening = true
  while Net.unacked_bytes(connection.socket) > 0 and not listener.is_draining() {
    input = Net.peek(connection.socket)
    if input is :broken or pause.is_too_long(connection) { fail EndReason.aborted }
    if input is :has_input and is_listening {
      is_listening = receive(edit connection)
      connection.skip(connection.buffered_size())
      pause = Pause(connection)
      delay = 1ms
    } else {
      if tasks.sleep(delay) is not :woke { return }
      delay = min(delay + 1ms, 100ms)  // Most clients are only a moment behind.
    }
  }
}

// Returns how many of the bytes there was room for.
fn write_some(connection: Connection, bytes: [u8]) -> Size {
  :sent(count) = Net.write_some(connection.socket, bytes) else fail EndReason.aborted
  count
}

// Buffers the input that has arrived, and returns whether there may be more. A failure is left for
// the next read or write to find, so that it doesn't cut a reply off.
fn receive(edit connection: Connection) -> Bool {
  connection.fill_buffer() catch reason { return reason is :idle }
  true
}

// One of these changes whenever the client sends or reads something.
data Progress { unread: Int, delivered: Int }

fn Progress.of(connection: Connection) -> Progress {
  Progress {
    unread: connection.buffered_size(),
    delivered: Net.bytes_written(connection.socket) - Net.unacked_bytes(connection.socket),
  }
}

type Pause { since: MonotonicTime, progress: Progress }

fn Pause.new(connection: Connection) -> Pause {
  Pause { since: Clock.monotonic(), progress: Progress.of(connection) }
}

// Any progress since the last call begins a new pause.
fn Pause.is_too_long(edit self, connection: Connection) -> Bool {
  if Progress.of(connection) != @progress { self = Pause(connection) }
  Clock.monotonic() - @since >= max_pause
}
