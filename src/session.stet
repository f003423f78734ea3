// One designer's font, and the proof that's made with it. Nothing here waits.
import ./collisions { Detector }
import ./findings { Findings }
import ./font { Definition, Font }
import ./joins { Joiner }
import ./layout { Shape, Typesetter }
import ./rejection { Rejection }
import ./replies
import ./utf8 { Decoder }

pub type Session {
  draft: Font = Font(),
  has_text: Bool = false,
  pub readonly has_unflushed_text: Bool = false,
  decoder: Decoder = Decoder(),
  joiner: Joiner = Joiner(),
  typesetter: Typesetter = Typesetter(),
  detector: Detector = Detector(),
  found: Findings = Findings(),
  text: ProofOnly<List<Char>> = proof_only([]),  // all that has been decoded
}
  // No character is lost or counted twice. It has its shape, or it's waiting for a joined form.
  claim @typesetter.covered() + @joiner.held.size == @text.size

  claim @detector.is_for(@draft)
  claim @has_text or (@joiner.held.is_empty() and @detector.shapes.is_empty())

  // Only a definition changes the font.
  claim every method except [define] { identical(@draft, old @draft) }

pub fn Session.new() -> Session { Session {} }

pub fn Session.define(edit self, take definition: Definition) {
  claim succeeds == (not old @has_text and (old @draft).allows(definition))
  claim if succeeds { @draft.has(definition) } else { identical(self, old self) }
  claim every earlier: Definition {
    if (old @draft).has(earlier) { @draft.has(earlier) }
  }

  if @has_text {
    fail Rejection(:too_late, "the font can't change once there is text")
  }

  @draft.define(definition)
}

// Writes the shapes that this chunk of text settles, even if it then fails.
pub fn Session.feed(edit self, chunk: [u8], edit out: Text) {
  @has_text = true
  @has_unflushed_text = true
  characters = @decoder.feed(chunk)
  @text = proof_only(@text + characters)
  shapes = @typesetter.feed(@draft, @joiner.feed(@draft.joins, characters))
  emit(@draft, shapes, edit @detector, edit @found, edit out)
  if @decoder.is_broken {
    @settle(edit out)
    fail Rejection(:encoding, "the text isn't UTF-8")
  }
}

// Writes the shapes of the letters that were held back in case a joined form followed.
pub fn Session.settle(edit self, edit out: Text) {
  claim @typesetter.covered() == (old @text).size

  shapes = @typesetter.feed(@draft, @joiner.flush(@draft.joins))
  emit(@draft, shapes, edit @detector, edit @found, edit out)
}

// Settles the text, and then writes the report.
pub fn Session.flush(edit self, max_collisions: u32, edit out: Text) {
  claim if succeeds { @typesetter.covered() == (old @text).size }

  if not @decoder.partial.is_empty() {
    fail Rejection(:mid_character, "the text stops in the middle of a character")
  }

  @has_unflushed_text = false
  @settle(edit out)
  replies.add_report(edit out, @draft, @found, max_collisions)
}

fn emit(
  draft: Font,
  shapes: [Shape],
  edit detector: Detector,
  edit found: Findings,
  edit out: Text,
) {
  proved require detector.is_for(draft)
  claim detector.is_for(draft) and detector.shapes == old detector.shapes + shapes

  for shape in shapes {
    replies.add_shape(edit out, draft, shape)
    found.add_shape(shape)
    for collision in detector.feed(draft, shape) { found.add_collision(collision) }
  }
}
