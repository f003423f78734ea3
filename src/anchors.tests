import ./helpers { accented, define_all, flush_lines, session_with }
import ./rejection { Rejection }

test "an anchor is listed among the unused rules, in the order of definition" {
  var proof = session_with("", accented)
  expect flush_lines(edit proof) == [
    "UNUSED anchor A,top",
    "UNUSED anchor A,low",
    "UNUSED kern A,V",
    "UNUSED anchor i,top",
    "UNUSED anchor acute,top",
  ]
}

test "a mark or an anchor needs its glyph" {
  var proof = session_with("", accented)
  expect define_all(edit proof, each("MARK B top 0 0", "ANCHOR B top 0 0")) fails Rejection {
    reason: :undefined,
    ..,
  }
}

test "a glyph has one point as a mark, and one anchor of each name" {
  var proof = session_with("", accented)
  expect define_all(edit proof, each("MARK acute low 0 0", "ANCHOR A top 0 0")) fails Rejection {
    reason: :duplicate,
    ..,
  }

  define_all(edit proof, "ANCHOR V top 0 0\nMARK V top 0 0")
}
