import ./helpers { define_all, flush_lines, proofed, session_with, shapes_of }
import ./errors { ErrorReply }

// The ~ stands in for an invisible character.
const draft_source = """
  GLYPH .notdef 500
  GLYPH A 600 0..600 200..400
  GLYPH V 600 200..400 0..600
  GLYPH f 300 50..200 50..380
  GLYPH ffi 760
  GLYPH acute 0
  CHAR A A
  CHAR V V
  CHAR f f
  CHAR ' acute
  JOIN f f i = ffi
  KERN A V -80
  MARK acute top 0 0
  ANCHOR A top 300 2
  IGNORE ~
  """

const unused_join = "UNUSED join f,f,i"
const unused_kern = "UNUSED kern A,V"
const unused_anchor = "UNUSED anchor A,top"

test "IGNORE is refused for a line ending, for a second time and after text" {
  var proof = session_with("", draft_source)
  expect define_all(edit proof, "IGNORE U+007E") fails ErrorReply { reason: :duplicate, .. }
  for line in ["IGNORE U+000A", "IGNORE U+000D", "GLYPH - 500"] {
    expect define_all(edit proof, line) fails ErrorReply { reason: :syntax, .. }
  }

  define_all(edit proof, "GLYPH a-b 500")
  expect shapes_of(edit proof, "A") == ["0 1 1 0 A - -"]
  expect define_all(edit proof, "IGNORE V") fails ErrorReply { reason: :too_late, .. }
}

test "a connection can ignore 1,024 characters" {
  var proof = session_with("", draft_source)
  for code in 0x4E00..0x51FF { define_all(edit proof, "IGNORE U+{code.hex(4)}") }
  expect define_all(edit proof, "IGNORE U+51FF") fails ErrorReply { reason: :limit, .. }
  expect define_all(edit proof, "IGNORE ~") fails ErrorReply { reason: :duplicate, .. }
  expect shapes_of(edit proof, "\u{51FE}\u{51FF}") == ["0 2 1 0 <missing> - -"]
  expect flush_lines(edit proof) == ["MISSING U+51FF 1 0", unused_join, unused_kern, unused_anchor]
}

test "IGNORE is never listed as unused" {
  var proof = session_with("", "IGNORE ~")
  expect flush_lines(edit proof) == []
}

// ## Setting

test "letters are joined across ignored characters" {
  expect proofed(draft_source, "~f~f~~iA").lines()
    == ["0 7 1 0 ffi f,f,i -", "7 1 1 760 A - -", unused_kern, unused_anchor]
}

test "any number of ignored characters can come in a row" {
  expect proofed(draft_source, "f" + "~".repeat(1_000_000) + "fiV").lines()
    == ["0 1000003 1 0 ffi f,f,i -", "1000003 1 1 760 V - -", unused_kern, unused_anchor]
}

test "when a join fails, each of its letters keeps the ignored characters before it" {
  expect proofed(draft_source, "~f~~f~~~A").lines()[..3]
    == ["0 2 1 0 f - -", "2 3 1 300 f - -", "5 4 1 600 A - -"]
}

test "letters are kerned, and collide, across ignored characters" {
  expect proofed(draft_source, "A~V~f~V").lines() == [
    "0 1 1 0 A - -",
    "1 2 1 520 V - A,V",
    "3 2 1 1120 f - -",
    "5 2 1 1420 V - -",
    "COLLISION f V 1 3 80",
    unused_join,
    unused_anchor,
  ]
}

test "a mark attaches across ignored characters" {
  expect proofed(draft_source, "A~'~V").lines()
    == ["0 1 1 0 A - -", "1 2 1 300 acute - - 2 A,top", "3 2 1 520 V - A,V", unused_join]
}

test "a line ending or a missing character takes in the ignored characters before it" {
  expect proofed(draft_source, "~\r").lines()[0] == "0 2 1 0 <return> - -"
  expect proofed(draft_source, "A~\n~?~V").lines() == [
    "0 1 1 0 A - -",
    "1 2 1 600 <newline> - -",
    "3 2 2 0 <missing> - -",
    "5 2 2 500 V - -",
    "MISSING U+003F 1 3",
    unused_join,
    unused_kern,
    unused_anchor,
  ]
}

test "IGNORE wins over a CHAR or a JOIN, whichever came first" {
  rules = """
    GLYPH hyphen 300
    CHAR U+00AD hyphen
    IGNORE U+00AD
    IGNORE U+FEFF
    CHAR ~ hyphen
    JOIN A ~ = hyphen
    """
  expect proofed(draft_source, "\u{FEFF}A~Vf\u{AD}fi", rules).lines() == [
    "0 2 1 0 A - -",
    "2 2 1 520 V - A,V",
    "4 4 1 1120 ffi f,f,i -",
    unused_anchor,
    "UNUSED join A,~",
  ]
  expect proofed(draft_source, "ffi\n", "IGNORE i").lines().has(unused_join)
}

// ## With no letter after them

test "ignored characters wait for a letter in a later chunk, and hold back no shape" {
  var proof = session_with("", draft_source)
  expect shapes_of(edit proof, "A~") == ["0 1 1 0 A - -"]
  expect shapes_of(edit proof, "~") == []
  expect shapes_of(edit proof, "V") == ["1 3 1 520 V - A,V"]
}

test "a flush gives the ignored characters at the end one shape, even if they have a glyph" {
  rules = each("", "CHAR ~ V", "CHAR ~ acute", "JOIN ~ ~ = V")
  expect proofed(draft_source, "~~", rules).lines()[..2] == ["0 2 1 0 <ignored> - -", unused_join]
  expect proofed(draft_source, "A~~", rules).lines()[1..3]
    == ["1 2 1 600 <ignored> - -", unused_join]
  expect proofed(draft_source, "A\n~", rules).lines()[2] == "2 1 2 0 <ignored> - -"
  expect proofed(draft_source, "~f~", rules).lines()[..2]
    == ["0 2 1 0 f - -", "2 1 1 300 <ignored> - -"]
}

test "marks, kerning and collisions carry on across that shape" {
  var proof = session_with("", draft_source), lines = List<Text>()
  for text in ["A~", "'~", "V~", "'f~", "V"] {
    lines.append(shapes_of(edit proof, text))
    lines.append(flush_lines(edit proof, 0))
  }

  expect lines.filter(line => not line.starts_with("UNUSED")) == [
    "0 1 1 0 A - -",
    "1 1 1 600 <ignored> - -",
    "2 1 1 300 acute - - 2 A,top",
    "3 1 1 600 <ignored> - -",
    "4 1 1 520 V - A,V",
    "5 1 1 1120 <ignored> - -",
    "6 1 1 1120 acute - - 0 -",
    "7 1 1 1120 f - -",
    "8 1 1 1420 <ignored> - -",
    "9 1 1 1420 V - -",
  ]
  expect flush_lines(edit proof) == ["UNATTACHED V acute 1 6", "COLLISION f V 1 7 80", unused_join]
}
