// Writes the lines that tell a designer what became of their text.
import ./findings { Findings }
import ./font { Font, Form, GlyphId, RuleId }
import ./layout { Shape }
import ./spelling

pub fn add_shape(edit out: Text, draft: Font, shape: Shape) {
  claim out == old out + shape_line(draft, shape)

  out.add("SHAPE {shape.start} {shape.size} {shape.line} {shape.x} ")
  out.add("{name_of(draft, shape.form)} ")
  out.add("{rule_name(draft, shape.join)} {rule_name(draft, shape.kern)}\n")
}

pub fn add_report(edit out: Text, draft: Font, found: Findings, max_collisions: u32) {
  pairs = found.most_frequent_collisions(max_collisions)  // If this fails, nothing is written.
  for missing in found.missing_characters() {
    out.add("MISSING {spelling.code_of(missing.character)} {missing.count} {missing.first_at}\n")
  }

  for pair in pairs {
    out.add("COLLISION {draft.glyphs[pair.first].name} {draft.glyphs[pair.second].name} ")
    out.add("{pair.count} {pair.first_at} {pair.worst_depth}\n")
  }

  for id in found.unused_rules(draft) {
    rule = draft.rules[id]
    out.add("UNUSED {rule.kind.name} {rule.name}\n")
  }
}

fn rule_name(draft: Font, rule: RuleId?) -> Str { draft.rules[rule else return "-"].name }

// No glyph's name can have angle brackets.
fn name_of(draft: Font, form: Form) -> Str {
  match form {
    :glyph(id) => draft.glyphs[id].name
    :missing(_) => "<missing>"
    :newline => "<newline>"
    :carriage_return => "<return>"
  }
}

// ## What the claims compare with

pub spec fn shape_lines(draft: Font, shapes: [Shape]) -> [u8] {
  shapes.flat_map(shape => shape_line(draft, shape))
}

spec fn shape_line(draft: Font, shape: Shape) -> [u8] {
  "SHAPE {shape.start} {shape.size} {shape.line} {shape.x} "
    + form_word(draft, shape.form)
    + " "
    + rule_word(draft, shape.join)
    + " "
    + rule_word(draft, shape.kern)
    + "\n"
}

spec fn form_word(draft: Font, form: Form) -> [u8] {
  match form {
    :glyph(id) => glyph_word(draft, id)
    :missing(_) => "<missing>"
    :newline => "<newline>"
    :carriage_return => "<return>"
  }
}

spec fn glyph_word(draft: Font, id: GlyphId) -> [u8] {
  glyph = draft.glyphs.get(Int(id)) else return []
  glyph.name
}

spec fn rule_word(draft: Font, id: RuleId?) -> [u8] {
  applied = id else return "-"
  rule = draft.rules.get(Int(applied)) else return []
  rule.name
}
