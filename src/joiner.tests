import ./helpers { define_all, flush_lines, session_with, shapes_of }
import ./rejection { Rejection }

// The ~ stands in for an invisible character.
const draft_source = """
  GLYPH .notdef 500
  GLYPH A 600 0..600 200..400
  GLYPH V 600 200..400 0..600
  GLYPH f 300 50..200 50..380
  GLYPH ffi 760
  GLYPH acute 0
  CHAR A A
  CHAR V V
  CHAR f f
  CHAR ' acute
  JOIN f f i = ffi
  KERN A V -80
  MARK acute top 0 0
  ANCHOR A top 300 2
  IGNORE ~
  """

test "IGNORE is refused for a line ending, for a second time and after text" {
  var proof = session_with("", draft_source)
  expect define_all(edit proof, "IGNORE U+007E") fails Rejection { reason: :duplicate, .. }
  for line in ["IGNORE U+000A", "IGNORE U+000D", "GLYPH - 500"] {
    expect define_all(edit proof, line) fails Rejection { reason: :syntax, .. }
  }

  define_all(edit proof, "GLYPH a-b 500")
  expect shapes_of(edit proof, "A") == ["0 1 1 0 A - -"]
  expect define_all(edit proof, "IGNORE V") fails Rejection { reason: :too_late, .. }
}

test "a connection can ignore 1,024 characters" {
  var proof = session_with("", draft_source)
  for code in 0x4E00..0x51FF { define_all(edit proof, "IGNORE U+{code.hex(4)}") }
  expect define_all(edit proof, "IGNORE U+51FF") fails Rejection { reason: :limit, .. }
  expect define_all(edit proof, "IGNORE ~") fails Rejection { reason: :duplicate, .. }
}

test "IGNORE is never listed as unused" {
  var proof = session_with("", "IGNORE ~")
  expect flush_lines(edit proof) == []
}
