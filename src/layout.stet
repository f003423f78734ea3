// Sets text in a font, by giving each cluster of characters a shape and a position.
import ./font { Font, Form, Glyph, Offset, RuleId }
import ./joins { Cluster }

pub data Shape {
  start: Int,  // how many characters of the text come before it
  size: Int,   // how many it stands for
  line: Int,   // from 1
  x: Int,      // its origin, in font units from the start of the line
  form: Form,
  join: RuleId?,
  kern: RuleId? = none,  // the rule that spaced it from the shape before
}

pub type Typesetter { pub readonly last: Shape? = none }

pub fn Typesetter.new() -> Typesetter { Typesetter {} }

pub fn Typesetter.feed(edit self, draft: Font, clusters: [Cluster]) -> List<Shape> {
  claim result.size == clusters.size and @last == (result.last() else old @last)
  claim @covered() == (old self).covered() + clusters.sum(cluster => cluster.size)
  claim every i, shape in result {
    stands_for(draft, shape, clusters[i])
      and follows(draft, if i == 0 { old @last } else { result[i - 1] }, shape)
  }

  var shapes = List<Shape>()
  for cluster in clusters {
    shape = place(draft, @last, cluster)
    shapes.push(shape)
    @last = shape
  }

  shapes
}

fn place(draft: Font, previous: Shape?, cluster: Cluster) -> Shape {
  form: Form = if cluster.join is some(join) {
    :glyph(join.glyph)
  } else {
    draft.form_of(cluster.first)
  }

  var shape = Shape { start: 0, size: cluster.size, line: 1, x: 0, form, join: cluster.join?.rule }
  left = previous else return shape
  shape.start = left.start + left.size
  if left.form is :newline {
    shape.line = left.line + 1
  } else {
    kern = draft.kern_between(left.form, form)
    shape.line = left.line
    shape.x = left.x + draft.width_of(left.form) + (kern?.amount else 0)
    shape.kern = kern?.rule
  }

  shape
}

// ## What the claims compare with

// How many characters have their shapes.
pub spec fn Typesetter.covered(self) -> Int { end_of(@last) }

// Whether these are the shapes of these clusters, from the start of the text.
pub spec fn is_setting(draft: Font, clusters: [Cluster], shapes: [Shape]) -> Bool {
  shapes.size == clusters.size and every i, shape in shapes {
    stands_for(draft, shape, clusters[i])
      and follows(draft, if i == 0 { none } else { shapes[i - 1] }, shape)
  }
}

spec fn stands_for(draft: Font, shape: Shape, cluster: Cluster) -> Bool {
  shape.size == cluster.size
    and shape.join == cluster.join?.rule
    and if cluster.join is some(join) {
      shape.form == :glyph(join.glyph)
    } else {
      draft.draws(cluster.first, shape.form)
    }
}

spec fn follows(draft: Font, previous: Shape?, shape: Shape) -> Bool {
  left = previous
    else return shape.start == 0 and shape.line == 1 and shape.x == 0 and shape.kern is none
  shape.start == left.start + left.size
    and shape.kern == draft.kern_between(left.form, shape.form)?.rule
    and if left.form is :newline {
      shape.line == left.line + 1 and shape.x == 0
    } else {
      shape.line == left.line and shape.x == left.x + advance(draft, left.form, shape.form)
    }
}

spec fn advance(draft: Font, first: Form, second: Form) -> Int {
  draft.defined_width(first) + (draft.kern_between(first, second)?.amount else 0)
}

// Whether each character of the text is in exactly one shape, in order, and that shape shows it.
pub spec fn spells(draft: Font, shapes: [Shape], text: [Char]) -> Bool {
  end_of(shapes.last()) == text.size and every i, shape in shapes {
    shape.start == end_of(shapes.get(i - 1)) and shows(draft, shape, text)
  }
}

spec fn shows(draft: Font, shape: Shape, text: [Char]) -> Bool {
  end = shape.start + shape.size
  if not 0 <= shape.start < end <= text.size { return false }
  rule = shape.join else return shape.size == 1 and draft.draws(text[shape.start], shape.form)
  join = draft.joins.rules.get(text[shape.start..end]) else return false
  join.rule == rule and shape.form == :glyph(join.glyph)
}

spec fn end_of(last: Shape?) -> Int {
  if last is some(shape) { shape.start + shape.size } else { 0 }
}

pub proof fn setting_spells(draft: Font, clusters: [Cluster], shapes: [Shape], text: [Char]) {
  require is_setting(draft, clusters, shapes) and draft.joins.divides(text, clusters)
  claim spells(draft, shapes, text)

  prove every i in 0..shapes.size {
    shapes[i].start == clusters[..i].sum(cluster => cluster.size)
  }
}

// Nothing drifts, however long a line is.
pub proof fn positions_are_exact_sums(draft: Font, line: [Shape], count: Int) {
  require 0 <= count < line.size and line[0].x == 0
  require every i in 1..line.size {
    line[i - 1].form is not :newline and follows(draft, line[i - 1], line[i])
  }

  claim line[count].x
    == range_list(0, count).sum(i => advance(draft, line[i].form, line[i + 1].form))
  decreases count

  if count > 0 { positions_are_exact_sums(draft, line, count - 1) }
}

// The claims leave nothing about a shape open.
pub proof fn only_one_setting(draft: Font, clusters: [Cluster], one: [Shape], other: [Shape]) {
  require is_setting(draft, clusters, one) and is_setting(draft, clusters, other)
  claim one == other

  prove every i in 0..one.size { one[i] == other[i] }
}

// Whatever else is in the font, a kerned pair is as far apart as its GLYPH and KERN lines say.
pub proof fn pair_is_spaced_as_defined(
  draft: Font,
  clusters: [Cluster],
  shapes: [Shape],
  first: Glyph,
  second: Glyph,
  amount: Offset,
) {
  require is_setting(draft, clusters, shapes)
  require not first.name.starts_with("@") and not second.name.starts_with("@")
  require draft.has(:glyph(first)) and draft.has(:kern(first.name, second.name, amount))
  claim every i in 1..shapes.size {
    if is_named(draft, shapes[i - 1], first.name) and is_named(draft, shapes[i], second.name) {
      shapes[i].x == shapes[i - 1].x + first.width + amount
    }
  }
}

spec fn is_named(draft: Font, shape: Shape, name: Text) -> Bool {
  shape.form is :glyph(id) and draft.glyphs.get(Int(id))?.name == name
}
