// Every error that a client can be sent.

pub table Reason      | ends_connection: Bool {
  // The command was refused, and nothing has changed.
  syntax              | false
  undefined           | false
  duplicate           | false
  bands               | false
  too_late            | false
  mid_character       | false
  limit               | false

  // The flush was carried out, but a list in its report may lack pairs that weren't counted.
  too_many_collisions | false
  too_many_unattached | false

  // The input can't be read any further.
  unknown_command     | true  // The client may be speaking some other protocol.
  too_long            | true
  bad_size            | true  // The text that follows can't be told from commands.
  encoding            | true
  cut_short           | true

  // The server is dropping the client, and no command is at fault.
  full                | true
  idle                | true
  stopping            | true
}

// The reason is for programs, and the detail is for people.
pub data ErrorReply { reason: Reason, detail: Text }

pub fn ErrorReply.new(reason: Reason, take detail: Text) -> ErrorReply {
  ErrorReply { reason, detail }
}

pub fn ErrorReply.line(self) -> Text { "ERR {@reason.name} {@detail}\n" }
