// Sets text in a font, by giving each character a shape and each shape a position.
import ./font { Font, Form }

pub data Shape {
  start: Int,  // how many characters of the text come before it
  size: Int,   // how many it stands for
  line: Int,   // from 1
  x: Int,      // its origin, in font units from the start of the line
  form: Form,
}

pub type Typesetter { pub readonly last: Shape? = none }

pub fn Typesetter.new() -> Typesetter { Typesetter {} }

pub fn Typesetter.feed(edit self, draft: Font, characters: [Char]) -> List<Shape> {
  var shapes = List<Shape>()
  for character in characters {
    shape = place(draft, @last, draft.form_of(character))
    shapes.push(shape)
    @last = shape
  }

  shapes
}

fn place(draft: Font, previous: Shape?, form: Form) -> Shape {
  var shape = Shape { start: 0, size: 1, line: 1, x: 0, form }
  left = previous else return shape
  shape.start = left.start + left.size
  if left.form is :newline {
    shape.line = left.line + 1
  } else {
    shape.line = left.line
    shape.x = left.x + draft.width_of(left.form)
  }

  shape
}
