// Why a command was refused. A refused command leaves the font as it was.

pub table Reason      | ends_connection: Bool {
  unknown_command     | true  // The client may be speaking some other protocol.
  too_long            | true
  bad_size            | true  // The text that follows can't be told from commands.
  encoding            | true
  syntax              | false
  undefined           | false
  duplicate           | false
  bands               | false
  too_late            | false
  mid_character       | false
  limit               | false
  too_many_collisions | false  // The report has been written, of the pairs that were counted.
  too_many_unattached | false  // So it has here.
}

// The reason is for programs, and the detail is for people.
pub data ErrorReply { reason: Reason, detail: Text }

pub fn ErrorReply.new(reason: Reason, take detail: Text) -> ErrorReply {
  ErrorReply { reason, detail }
}

pub fn ErrorReply.line(self) -> Text { "ERR {@reason.name} {@detail}\n" }
