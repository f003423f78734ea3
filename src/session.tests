import ./helpers { define_all, flush_lines, groups, session_with, shapes_of }

test "positions add up across chunks, and start again on each line" {
  var proof = session_with("a", "GLYPH space 250\nCHAR U+0020 space")
  expect shapes_of(edit proof, "a ") == ["0 1 1 0 a - -", "1 1 1 100 space - -"]
  expect shapes_of(edit proof, "a\r\na")
    == ["2 1 1 350 a - -", "3 1 1 450 <return> - -", "4 1 1 450 <newline> - -", "5 1 2 0 a - -"]
}

test "a missing character has a shape, which is as wide as .notdef if there is one" {
  var bare = session_with("a"), boxed = session_with("a", "GLYPH .notdef 600")
  expect shapes_of(edit bare, "😀a") == ["0 1 1 0 <missing> - -", "1 1 1 0 a - -"]
  expect shapes_of(edit boxed, "😀a") == ["0 1 1 0 <missing> - -", "1 1 1 600 a - -"]
}

test "a line ending can't be given a glyph" {
  var proof = session_with("a")
  code = each("U+000A", "U+000D")
  expect define_all(edit proof, "CHAR {code} a") fails ErrorReply { reason: :syntax, .. }
}

test "the font is fixed once there is text" {
  var proof = session_with("a")
  _ = shapes_of(edit proof, "a")
  expect define_all(edit proof, "GLYPH b 1") fails ErrorReply { reason: :too_late, .. }
}

test "a flush in the middle of a character is refused, and changes nothing" {
  var proof = session_with("f", "JOIN f é = f")
  expect shapes_of(edit proof, ['f', 0xC3]) == []
  expect flush_lines(edit proof) fails ErrorReply { reason: :mid_character, .. }
  expect shapes_of(edit proof, [0xA9]) == ["0 2 1 0 f f,é -"]
}

test "a refused group or rule changes nothing" {
  var proof = session_with("TVoeW", "{groups}\nKERN @tall o -20")
  before = proof.draft
  (line, reason) = each(
    ("GROUP FIRST @wide W V", "duplicate"),
    ("GROUP FIRST @tall W X", "undefined"),
    ("KERN @tall o -5", "duplicate"),
    ("KERN @round o -5", "undefined"),
  )
  define_all(edit proof, line) catch refusal {
    expect refusal.reason.name == reason and proof.draft == before
    return
  }

  panic("{line} was accepted")
}
