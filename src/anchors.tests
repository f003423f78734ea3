import ./helpers { accented, define_all, flush_lines, session_with, shapes_of }
import ./rejection { Rejection }

test "an anchor is listed among the unused rules, in the order of definition" {
  var proof = session_with("", accented)
  expect flush_lines(edit proof) == [
    "UNUSED anchor A,top",
    "UNUSED anchor A,low",
    "UNUSED kern A,V",
    "UNUSED anchor i,top",
    "UNUSED anchor acute,top",
  ]
}

test "a mark or an anchor needs its glyph" {
  var proof = session_with("", accented)
  expect define_all(edit proof, each("MARK B top 0 0", "ANCHOR B top 0 0")) fails Rejection {
    reason: :undefined,
    ..,
  }
}

test "a glyph has one point as a mark, and one anchor of each name" {
  var proof = session_with("", accented)
  expect define_all(edit proof, each("MARK acute low 0 0", "ANCHOR A top 0 0")) fails Rejection {
    reason: :duplicate,
    ..,
  }

  define_all(edit proof, "ANCHOR V top 0 0\nMARK V top 0 0")
}

// ## Setting

fn shapes_in(text: Str, rules: Str = "") -> List<Text> {
  var proof = session_with("", "{accented}\n{rules}")
  shapes_of(edit proof, text)
}

// A mark takes no room and is never kerned, and the shapes around it are kerned as a pair.
expect shapes_in("V';A", "KERN V acute -1\nKERN acute hook -2\nKERN hook A -3\nKERN V A -70")
  == ["0 1 1 0 V - -", "1 1 1 600 acute - - 0 -", "2 1 1 600 hook - - 0 -", "3 1 1 530 A - V,A"]

// A mark's base is on its own line.
expect shapes_in("'A\n'V") == [
  "0 1 1 0 acute - - 0 -",
  "1 1 1 0 A - -",
  "2 1 1 600 <newline> - -",
  "3 1 2 0 acute - - 0 -",
  "4 1 2 0 V - -",
]

// A carriage return or a missing character is a base, and only takes its width from .notdef.
expect shapes_in("A\r'")[2] == "2 1 1 600 acute - - 0 -"

expect shapes_in("A?'", "GLYPH .notdef 50\nMARK .notdef top 0 0\nANCHOR .notdef top 0 0")[1..]
  == ["1 1 1 600 <missing> - -", "2 1 1 650 acute - - 0 -"]

// A joined form is a mark if its glyph is.
expect shapes_in("ViiA", "JOIN i i = acute")[1..]
  == ["1 2 1 600 acute i,i - 0 -", "3 1 1 600 A - -"]
