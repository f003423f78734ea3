// One designer's font, and the proof that's made with it. Nothing here waits.
import ./clustering { clusters_of_all, whole_text }
import ./collisions { Detector, collisions_in }
import ./findings { Findings, Report }
import ./font { Definition, Font }
import ./ignoring
import ./joiner { Joiner }
import ./layout { Shape, Typesetter, is_setting }
import ./errors { ErrorReply }
import ./replies
import ./utf8 { Decoder }

pub type Session {
  draft: Font = Font(),
  has_text: Bool = false,
  pub readonly owes_report: Bool = false,
  decoder: Decoder = Decoder(),
  joiner: Joiner = Joiner(),
  typesetter: Typesetter = Typesetter(),
  detector: Detector = Detector(),
  found: Findings = Findings(),
}
  // No character is lost or counted twice. It has its shape, or it's waiting for more text.
  claim @typesetter.covered + @joiner.waiting.size == @decoder.text.size

  // Each stage has been given just what the one before it returned.
  claim whole_text(@joiner.passages) + @joiner.unflushed == @decoder.text
  claim @joiner.is_for(@draft)
  claim is_setting(@draft, @joiner.clusters, @found.shapes)
  claim @typesetter.shapes == @found.shapes and @typesetter.is_for(@draft)
  claim @detector.shapes == @found.shapes and @detector.is_for(@draft)
  claim @found.colliding.faults == collisions_in(@draft, @found.shapes)
  claim @found.rule_count <= @draft.rules.size

  // While the font can still change, nothing has been set in it.
  claim @has_text
    or (@joiner.waiting.is_empty()
      and @joiner.unflushed.is_empty()
      and @joiner.clusters.is_empty()
      and every passage in @joiner.passages { passage.is_empty() })

  // A shape is never taken back.
  claim every method { (old @found.shapes).is_prefix_of(@found.shapes) }

  // Only a definition changes the font.
  claim every method except [define] { identical(@draft, old @draft) }

  // Only text stops it from changing.
  claim every method except [feed] { @has_text == old @has_text }

  // Any change to the font or the text calls for a report, and only a flush gives one.
  claim every method except [flush] {
    @owes_report
      or (not old @owes_report
        and identical(@draft, old @draft)
        and @decoder.received == old @decoder.received)
  }

pub fn Session.new() -> Session {
  claim result.draft.is_blank() and not result.has_text

  Session {}
}

pub fn Session.define(edit self, take definition: Definition) {
  claim succeeds == (not old @has_text and (old @draft).allows(definition))
  claim if succeeds { @draft.has(definition) } else { identical(self, old self) }
  claim font.adds_only(old @draft, @draft, definition)
  claim if succeeds { font.lists_rule(old @draft, @draft, definition) }
  claim every earlier: Definition {
    if (old @draft).has(earlier) { @draft.has(earlier) }
  }

  if @has_text {
    fail ErrorReply(:too_late, "the font can't change once there is text")
  }

  @draft.define(definition)
  @owes_report = true
}

// Writes the shapes that this chunk of text settles, even if it then fails.
pub fn Session.feed(edit self, chunk: [u8], edit out: Text) {
  claim out == old out + @lines_since(old self)
  claim @decoder.received == old @decoder.received + chunk
  claim fails == @decoder.is_broken
  claim if succeeds { @joiner.passages == old @joiner.passages }
  claim if fails {
    utf8.is_invalid(@decoder.received) and @is_settled_after(old @joiner.passages)
  }

  @has_text = true
  @owes_report = true
  characters = @decoder.feed(chunk)
  shapes = @typesetter.feed(@draft, @joiner.feed(@draft, characters))
  emit(@draft, shapes, edit @detector, edit @found, edit out)
  if @decoder.is_broken {
    spec set = @found.shapes.size
    @settle(edit out)
    prove @found.shapes[set - shapes.size..] == shapes + @found.shapes[set..]
    fail ErrorReply(:encoding, "the text isn't UTF-8")
  }
}

// Writes the shapes of the letters that were held back in case a joined form followed, and of any
// ignored characters after the last letter.
pub fn Session.settle(edit self, edit out: Text) {
  claim out == old out + @lines_since(old self)
  claim @typesetter.covered == (old @decoder.text).size
  claim identical(@decoder, old @decoder) and @is_settled_after(old @joiner.passages)

  shapes = @typesetter.feed(@draft, @joiner.flush(@draft))
  emit(@draft, shapes, edit @detector, edit @found, edit out)
  proof {
    clustering.divides_passages(@draft, @joiner.passages)
    layout.setting_spells(@draft, @joiner.clusters, @found.shapes, whole_text(@joiner.passages))
  }
}

// Settles the text, and then writes the report. If a list in that may lack a more frequent pair,
// this fails afterwards.
pub fn Session.flush(edit self, max_pairs: u32, edit out: Text) {
  spec is_between_characters = (old @decoder.partial).is_empty()
  claim identical(@decoder, old @decoder)

  // It's only refused inside a character, which changes nothing.
  claim if is_utf8(@decoder.received) { is_between_characters }
  claim if not is_between_characters { fails and identical(self, old self) and out == old out }
  claim if is_between_characters {
    @typesetter.covered == (old @decoder.text).size
      and @is_settled_after(old @joiner.passages)
      and not @owes_report
      and succeeds
        == (findings.can_vouch_for_collisions(@draft, @found.shapes, max_pairs)
          and findings.can_vouch_for_unattached(@found.shapes, max_pairs))
  }

  // However many pairs there are, a report is written that's true of all the shapes so far.
  claim if is_between_characters {
    any report: Report {
      report.is_true_of(@draft, @found.shapes, max_pairs)
        and out == old out + @lines_since(old self) + replies.report_lines(@draft, report)
    }
  }

  if not @decoder.partial.is_empty() {
    fail ErrorReply(:mid_character, "the text stops in the middle of a character")
  }

  @settle(edit out)
  @found.catch_up(@draft)
  written = @found.report(@draft, max_pairs)
  replies.add_report(edit out, @draft, written)
  @owes_report = false
  if written.colliding.may_lack_pairs {
    detail = "more than {findings.max_colliding_pairs} different pairs collide"
    fail ErrorReply(:too_many_collisions, detail)
  }

  if written.unattached.may_lack_pairs {
    detail = "more than {findings.max_unattached_pairs} different pairs are unattached"
    fail ErrorReply(:too_many_unattached, detail)
  }
}

fn emit(
  draft: Font,
  shapes: [Shape],
  edit detector: Detector,
  edit found: Findings,
  edit out: Text,
) {
  proved require detector.is_for(draft)
  proved require found.colliding.faults == collisions_in(draft, detector.shapes)
  claim found.colliding.faults == collisions_in(draft, detector.shapes)
  claim detector.is_for(draft) and detector.shapes == old detector.shapes + shapes
  claim found.shapes == old found.shapes + shapes
  claim out == old out + replies.shape_lines(draft, shapes)

  for shape in shapes {
    replies.add_shape(edit out, draft, shape)
    found.add_shape(shape)
    for collision in detector.feed(draft, shape) { found.add_collision(collision) }
  }
}

// ## What the claims compare with

// Whether the text after these passages has been set as one more, whatever chunks it came in.
spec fn Session.is_settled_after(self, earlier: [List<Char>]) -> Bool {
  passage = @joiner.passages.last() else return false
  @joiner.passages == earlier + [passage]
    and utf8.codes_of(whole_text(earlier) + passage) == utf8_chars(@decoder.received)
    and is_setting(@draft, clusters_of_all(@draft, @joiner.passages), @found.shapes)
    and layout.spells(@draft, @found.shapes, whole_text(earlier) + passage)
}

// One line for each shape that has been set since then.
spec fn Session.lines_since(self, before: Session) -> [u8] {
  require before.found.shapes.size <= @found.shapes.size

  replies.shape_lines(@draft, @found.shapes[before.found.shapes.size..])
}

// Two designers with the same font, text and flushes get the same shapes, however they cut it.
pub proof fn chunks_never_matter(one: Session, other: Session, earlier: [List<Char>]) {
  require identical(one.draft, other.draft) and one.decoder.received == other.decoder.received
  require one.is_settled_after(earlier) and other.is_settled_after(earlier)
  claim one.found.shapes == other.found.shapes

  mine = one.joiner.passages[earlier.size]
  theirs = other.joiner.passages[earlier.size]
  utf8.same_codes(whole_text(earlier) + mine, whole_text(earlier) + theirs)
  clusters = clusters_of_all(one.draft, one.joiner.passages)
  layout.only_one_setting(one.draft, clusters, one.found.shapes, other.found.shapes)
}

// A designer who leaves the ignored characters out of their text, and flushes at the same points,
// gets the same shapes and findings, apart from places and sizes.
pub proof fn ignored_never_matter(
  one: Session,
  earlier: [List<Char>],
  bare: Session,
  bare_earlier: [List<Char>],
) {
  require identical(one.draft, bare.draft)
  require one.is_settled_after(earlier) and bare.is_settled_after(bare_earlier)
  require ignoring.strips(one.draft, one.joiner.passages, bare.joiner.passages)
  claim ignoring.are_alike(ignoring.visible(one.found.shapes), bare.found.shapes)
  claim ignoring.have_same_findings(one.draft, one.found.shapes, bare.found.shapes)

  draft = one.draft
  clusters = clusters_of_all(draft, one.joiner.passages)
  bare_clusters = clusters_of_all(draft, bare.joiner.passages)
  ignoring.passages_join_alike(draft, one.joiner.passages, bare.joiner.passages)
  ignoring.settings_are_alike(draft, clusters, one.found.shapes, bare_clusters, bare.found.shapes)
  ignoring.findings_are_the_same(draft, clusters, one.found.shapes, bare.found.shapes)
}
