// Writes the lines that tell a designer what became of their text.
import ./font { Font, Form, RuleId }
import ./layout { Shape }

pub fn add_shape(edit out: Text, draft: Font, shape: Shape) {
  out.add("SHAPE {shape.start} {shape.size} {shape.line} {shape.x} ")
  out.add("{name_of(draft, shape.form)} ")
  out.add("{rule_name(draft, shape.join)} {rule_name(draft, shape.kern)}\n")
}

fn rule_name(draft: Font, rule: RuleId?) -> Str { draft.rules[rule else return "-"].name }

// No glyph's name can have angle brackets.
fn name_of(draft: Font, form: Form) -> Str {
  match form {
    :glyph(id) => draft.glyphs[id].name
    :missing(_) => "<missing>"
    :newline => "<newline>"
    :carriage_return => "<return>"
  }
}
