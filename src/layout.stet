// Sets text in a font, by giving each cluster of characters a shape and a position.
import ./font { Font, Form, RuleId }
import ./joins { Cluster }

pub data Shape {
  start: Int,  // how many characters of the text come before it
  size: Int,   // how many it stands for
  line: Int,   // from 1
  x: Int,      // its origin, in font units from the start of the line
  form: Form,
  join: RuleId?,
  kern: RuleId? = none,  // the rule that spaced it from the shape before
}

pub type Typesetter { pub readonly last: Shape? = none }

pub fn Typesetter.new() -> Typesetter { Typesetter {} }

pub fn Typesetter.feed(edit self, draft: Font, clusters: [Cluster]) -> List<Shape> {
  var shapes = List<Shape>()
  for cluster in clusters {
    shape = place(draft, @last, cluster)
    shapes.push(shape)
    @last = shape
  }

  shapes
}

fn place(draft: Font, previous: Shape?, cluster: Cluster) -> Shape {
  form: Form = if cluster.join is some(join) {
    :glyph(join.glyph)
  } else {
    draft.form_of(cluster.first)
  }

  var shape = Shape { start: 0, size: cluster.size, line: 1, x: 0, form, join: cluster.join?.rule }
  left = previous else return shape
  shape.start = left.start + left.size
  if left.form is :newline {
    shape.line = left.line + 1
  } else {
    kern = draft.kern_between(left.form, form)
    shape.line = left.line
    shape.x = left.x + draft.width_of(left.form) + (kern?.amount else 0)
    shape.kern = kern?.rule
  }

  shape
}
