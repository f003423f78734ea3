// One designer's font, and the proof that's made with it. Nothing here waits.
import ./font { Definition, Font }
import ./layout { Typesetter }
import ./rejection { Rejection }
import ./replies
import ./utf8 { Decoder }

pub type Session {
  draft: Font = Font(),
  has_text: Bool = false,
  decoder: Decoder = Decoder(),
  typesetter: Typesetter = Typesetter(),
}

pub fn Session.new() -> Session { Session {} }

pub fn Session.define(edit self, take definition: Definition) {
  if @has_text {
    fail Rejection(:too_late, "the font can't change once there is text")
  }

  @draft.define(definition)
}

// Writes the shapes that this chunk of text settles, even if it then fails.
pub fn Session.feed(edit self, chunk: [u8], edit out: Text) {
  @has_text = true
  characters = @decoder.feed(chunk)
  for shape in @typesetter.feed(@draft, characters) { replies.add_shape(edit out, @draft, shape) }
  if @decoder.is_broken { fail Rejection(:encoding, "the text isn't UTF-8") }
}
