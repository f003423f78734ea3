// Writes the lines that tell a designer what became of their text.
import ./collisions { CollidingPair }
import ./findings { Missing, Report }
import ./font { Font, Form, GlyphId, RuleId }
import ./layout { Base, Shape }
import ./spelling
import ./tally { Figures }
import ./unattached { UnattachedPair }

pub fn add_shape(edit out: Text, draft: Font, shape: Shape) {
  claim out == old out + shape_line(draft, shape)

  out.add("SHAPE {shape.start} {shape.size} {shape.line} {shape.x} ")
  out.add("{name_of(draft, shape.form)} ")
  out.add("{rule_name(draft, shape.join)} {rule_name(draft, shape.kern)}")
  match shape.role {
    :plain => out.push('\n')
    :attached(anchor, _) => out.add(" {shape.rise} {rule_name(draft, anchor)}\n")
    :unattached(_) => out.add(" {shape.rise} -\n")
  }
}

pub fn add_report(edit out: Text, draft: Font, report: Report) {
  claim out == old out + report_lines(draft, report)

  for at, missing in report.missing {
    invariant out == old out + report.missing[..at].flat_map(done => missing_line(done))

    out.add("MISSING {spelling.code_of(missing.character)} {missing.count} {missing.first_at}\n")
  }

  spec before_unattached = out
  for at, figures in report.unattached.listed {
    invariant out
      == before_unattached
        + report.unattached.listed[..at].flat_map(done => unattached_line(draft, done))

    out.add(
      "UNATTACHED {base_name(draft, figures.pair.base)} {draft.glyphs[figures.pair.mark].name} "
    )
    out.add("{figures.count} {figures.first_at}\n")
  }

  spec before_colliding = out
  for at, figures in report.colliding.listed {
    invariant out
      == before_colliding
        + report.colliding.listed[..at].flat_map(done => collision_line(draft, done))

    out.add(
      "COLLISION {draft.glyphs[figures.pair.first].name} {draft.glyphs[figures.pair.second].name} "
    )
    out.add("{figures.count} {figures.first_at} {figures.worst_depth}\n")
  }

  spec before_unused = out
  for at, id in report.unused {
    invariant out == before_unused + report.unused[..at].flat_map(done => unused_line(draft, done))

    rule = draft.rules[id]
    out.add("UNUSED {rule.kind.name} {rule.name}\n")
  }
}

fn rule_name(draft: Font, rule: RuleId?) -> Str { draft.rules[rule else return "-"].name }

// No glyph's name can have angle brackets.
fn name_of(draft: Font, form: Form) -> Str {
  match form {
    :glyph(id) => draft.glyphs[id].name
    :missing(_) => "<missing>"
    :newline => "<newline>"
    :carriage_return => "<return>"
    :ignored => "<ignored>"
  }
}

fn base_name(draft: Font, base: Base) -> Str {
  match base {
    :absent => "-"
    :glyph(id) => draft.glyphs[id].name
    :missing => "<missing>"
    :carriage_return => "<return>"
  }
}

// ## What the claims compare with

pub spec fn shape_lines(draft: Font, shapes: [Shape]) -> [u8] {
  shapes.flat_map(shape => shape_line(draft, shape))
}

spec fn shape_line(draft: Font, shape: Shape) -> [u8] {
  "SHAPE {shape.start} {shape.size} {shape.line} {shape.x} "
    + form_word(draft, shape.form)
    + " "
    + rule_word(draft, shape.join)
    + " "
    + rule_word(draft, shape.kern)
    + mark_fields(draft, shape)
    + "\n"
}

spec fn mark_fields(draft: Font, shape: Shape) -> [u8] {
  match shape.role {
    :plain => ""
    :attached(anchor, _) => " {shape.rise} " + rule_word(draft, anchor)
    :unattached(_) => " {shape.rise} -"
  }
}

pub spec fn report_lines(draft: Font, report: Report) -> [u8] {
  report.missing.flat_map(missing => missing_line(missing))
    + report.unattached.listed.flat_map(pair => unattached_line(draft, pair))
    + report.colliding.listed.flat_map(pair => collision_line(draft, pair))
    + report.unused.flat_map(id => unused_line(draft, id))
}

spec fn missing_line(missing: Missing) -> [u8] {
  "MISSING {spelling.code_of(missing.character)} {missing.count} {missing.first_at}\n"
}

spec fn unattached_line(draft: Font, figures: Figures<UnattachedPair>) -> [u8] {
  "UNATTACHED "
    + base_word(draft, figures.pair.base)
    + " "
    + glyph_word(draft, figures.pair.mark)
    + " {figures.count} {figures.first_at}\n"
}

spec fn collision_line(draft: Font, figures: Figures<CollidingPair>) -> [u8] {
  "COLLISION "
    + glyph_word(draft, figures.pair.first)
    + " "
    + glyph_word(draft, figures.pair.second)
    + " {figures.count} {figures.first_at} {figures.worst_depth}\n"
}

spec fn unused_line(draft: Font, id: RuleId) -> [u8] {
  rule = draft.rules.get(Int(id)) else return []
  "UNUSED {rule.kind.name} {rule.name}\n"
}

spec fn form_word(draft: Font, form: Form) -> [u8] {
  match form {
    :glyph(id) => glyph_word(draft, id)
    :missing(_) => "<missing>"
    :newline => "<newline>"
    :carriage_return => "<return>"
    :ignored => "<ignored>"
  }
}

spec fn base_word(draft: Font, base: Base) -> [u8] {
  match base {
    :absent => "-"
    :glyph(id) => glyph_word(draft, id)
    :missing => "<missing>"
    :carriage_return => "<return>"
  }
}

spec fn glyph_word(draft: Font, id: GlyphId) -> [u8] {
  glyph = draft.glyphs.get(Int(id)) else return []
  glyph.name
}

spec fn rule_word(draft: Font, id: RuleId?) -> [u8] {
  applied = id else return "-"
  rule = draft.rules.get(Int(applied)) else return []
  rule.name
}
