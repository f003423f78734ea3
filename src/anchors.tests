import ./helpers { accented, define_all, flush_lines, proofed, session_with, shapes_of }
import ./errors { ErrorReply }

test "an anchor is listed among the unused rules, in the order of definition" {
  var proof = session_with("", accented)
  expect flush_lines(edit proof) == [
    "UNUSED anchor A,top",
    "UNUSED anchor A,low",
    "UNUSED kern A,V",
    "UNUSED anchor i,top",
    "UNUSED anchor acute,top",
  ]
}

test "a mark or an anchor needs its glyph" {
  var proof = session_with("", accented)
  expect define_all(edit proof, each("MARK B top 0 0", "ANCHOR B top 0 0")) fails ErrorReply {
    reason: :undefined,
    ..,
  }
}

test "a glyph has one point as a mark, and one anchor of each name" {
  var proof = session_with("", accented)
  expect define_all(edit proof, each("MARK acute low 0 0", "ANCHOR A top 0 0")) fails ErrorReply {
    reason: :duplicate,
    ..,
  }

  define_all(edit proof, "ANCHOR V top 0 0\nMARK V top 0 0")
}

// ## Setting

// A mark takes no room and is never kerned, and the shapes around it are kerned as a pair.
expect proofed(
  accented,
  "V';A",
  "KERN V acute -1\nKERN acute hook -2\nKERN hook A -3\nKERN V A -70",
).shapes
  == ["0 1 1 0 V - -", "1 1 1 600 acute - - 0 -", "2 1 1 600 hook - - 0 -", "3 1 1 530 A - V,A"]

// A mark's base is on its own line.
expect proofed(accented, "'A\n'V").shapes == [
  "0 1 1 0 acute - - 0 -",
  "1 1 1 0 A - -",
  "2 1 1 600 <newline> - -",
  "3 1 2 0 acute - - 0 -",
  "4 1 2 0 V - -",
]

// A carriage return or a missing character is a base, and only takes its width from .notdef.
expect proofed(accented, "A\r'").shapes[2] == "2 1 1 600 acute - - 0 -"

expect proofed(
  accented,
  "A?'",
  "GLYPH .notdef 50\nMARK .notdef top 0 0\nANCHOR .notdef top 0 0",
).shapes[1..] == ["1 1 1 600 <missing> - -", "2 1 1 650 acute - - 0 -"]

// A joined form is a mark if its glyph is.
expect proofed(accented, "ViiA", "JOIN i i = acute").shapes[1..]
  == ["1 2 1 600 acute i,i - 0 -", "3 1 1 600 A - -"]

test "an accent sits on its letter, which is still kerned, and a refused definition changes nothing" {
  var proof = session_with("", accented)
  for line in [
    "MARK B top 0 0",
    "ANCHOR B top 0 0",
    "MARK acute low 0 0",
    "ANCHOR A top 0 0",
    "ANCHOR V top 0",
    "ANCHOR V top 0 1001",
  ] {
    expect define_all(edit proof, line) fails ErrorReply { .. }
  }

  expect shapes_of(edit proof, "A'V")
    == ["0 1 1 0 A - -", "1 1 1 150 acute - - 1 A,top", "2 1 1 520 V - A,V"]
  expect flush_lines(edit proof)
    == ["UNUSED anchor A,low", "UNUSED anchor i,top", "UNUSED anchor acute,top"]
  expect define_all(edit proof, each("ANCHOR V top 0 0", "MARK V top 0 0")) fails ErrorReply {
    reason: :too_late,
    ..,
  }
}

test "a mark's base, and the kerning around it, carry on across a flush" {
  var proof = session_with("", accented)
  expect shapes_of(edit proof, "A") == ["0 1 1 0 A - -"]
  _ = flush_lines(edit proof)
  expect shapes_of(edit proof, "'") == ["1 1 1 150 acute - - 1 A,top"]
  expect flush_lines(edit proof)
    == ["UNUSED anchor A,low", "UNUSED kern A,V", "UNUSED anchor i,top", "UNUSED anchor acute,top"]
  expect shapes_of(edit proof, "V") == ["2 1 1 520 V - A,V"]
}

// A mark goes on the latest anchor of its name, but never looks past its base.
expect proofed(accented, "A';'V").shapes == [
  "0 1 1 0 A - -",
  "1 1 1 150 acute - - 1 A,top",
  "2 1 1 350 hook - - 0 A,low",
  "3 1 1 160 acute - - 2 acute,top",
  "4 1 1 520 V - A,V",
]

expect proofed(accented, "A" + ";".repeat(100) + "'").shapes[101] == "101 1 1 150 acute - - 1 A,top"
expect proofed(accented, "A'V'").shapes[3] == "3 1 1 1120 acute - - 0 -"

// An unattached mark can carry others, even with no base.
expect proofed(accented, "V''").shapes[2] == "2 1 1 610 acute - - 1 acute,top"
expect proofed(accented, "';'").shapes[2] == "2 1 1 10 acute - - 1 acute,top"

test "a glyph's other anchors don't change where marks go, however many they are" {
  var spare = ""
  for glyph in ["A", "acute", "hook"] {
    for n in 0..each(0, 300) { spare.add("ANCHOR {glyph} spare{n} 0 0\n") }
  }

  text = "A';';;''V;'A;'\n;'"
  rule = "ANCHOR hook top 7 -3"
  expect proofed(accented, text, spare + rule).shapes == proofed(accented, text, rule).shapes
}

// ## Reports

test "a mark never collides with the shape that it's attached to" {
  var proof = session_with("", accented)
  _ = shapes_of(edit proof, "A';'V")
  expect flush_lines(edit proof) == ["UNUSED anchor i,top"]
}

test "a mark collides with its neighbors" {
  expect proofed(accented, "i'V").shapes
    == ["0 1 1 0 i - -", "1 1 1 -50 acute - - 0 i,top", "2 1 1 200 V - -"]
  expect proofed(accented, "i'V").listed("COLLISION") == ["acute V 1 1 50"]
}

test "stacked marks meet above the profile's bands" {
  expect proofed(accented, "i'''i'''").shapes == [
    "0 1 1 0 i - -",
    "1 1 1 -50 acute - - 0 i,top",
    "2 1 1 -40 acute - - 1 acute,top",
    "3 1 1 -30 acute - - 2 acute,top",
    "4 1 1 200 i - -",
    "5 1 1 150 acute - - 0 i,top",
    "6 1 1 160 acute - - 1 acute,top",
    "7 1 1 170 acute - - 2 acute,top",
  ]
  expect proofed(accented, "i'''i'''").listed("COLLISION") == ["acute acute 3 1 100"]
}

// They meet below the bands too, but only at the same height.
expect proofed(accented, "i;V;", "ANCHOR i low 200 -9\nANCHOR V low 30 -9").listed("COLLISION")
  == ["hook hook 1 1 70"]

expect proofed(accented, "i;V;", "ANCHOR i low 200 -9\nANCHOR V low 30 -8").listed("COLLISION")
  == []

// A mark that's attached to another can collide with their base.
expect proofed(accented, "A;;", "ANCHOR hook low 0 0").listed("COLLISION") == ["A hook 1 0 350"]

test "marks count among the 16 shapes that a shape is compared with" {
  expect proofed(accented, "A" + "'".repeat(15) + "i", "KERN A i -60").listed("COLLISION")
    == ["A i 1 0 10"]
  expect proofed(accented, "A" + "'".repeat(16) + "i", "KERN A i -60").listed("COLLISION") == []
}

test "unattached marks are listed between the missing characters and the collisions" {
  var proof = session_with("", accented)
  expect shapes_of(edit proof, "'V;V;?'") == [
    "0 1 1 0 acute - - 0 -",
    "1 1 1 0 V - -",
    "2 1 1 600 hook - - 0 -",
    "3 1 1 600 V - -",
    "4 1 1 1200 hook - - 0 -",
    "5 1 1 1200 <missing> - -",
    "6 1 1 1200 acute - - 0 -",
  ]
  expect flush_lines(edit proof).filter(line => not line.starts_with("UNUSED")) == [
    "MISSING U+003F 1 5",
    "UNATTACHED V hook 2 2",
    "UNATTACHED - acute 1 0",
    "UNATTACHED <missing> acute 1 6",
    "COLLISION acute V 1 0 300",
  ]
}

test "joins are found first, and a mark attaches to the joined form" {
  rules = """
    GLYPH ii 400
    GLYPH iacute 200
    JOIN i i = ii
    JOIN i ' = iacute
    ANCHOR iacute top 110 2
    KERN i hook -50
    """
  var proof = session_with("", "{accented}\n{rules}")
  expect shapes_of(edit proof, "i;i''") == [
    "0 1 1 0 i - -",
    "1 1 1 200 hook - - 0 -",
    "2 2 1 200 iacute i,' -",
    "4 1 1 160 acute - - 1 iacute,top",
  ]

  report = flush_lines(edit proof)
  expect report.filter(line => not line.starts_with("UNUSED"))
    == ["UNATTACHED i hook 1 1", "COLLISION i hook 1 0 50"]
  expect report.last_items(2) == ["UNUSED join i,i", "UNUSED kern i,hook"]
}

// Bases are told apart as SHAPE names them.
expect proofed(accented, ";?;!;\r;\n;").listed("UNATTACHED")
  == ["- hook 2 0", "<missing> hook 2 2", "<return> hook 1 6"]

test "a flush's count limits the unattached marks and the collisions separately" {
  text = "'V\ni;i;?!"
  expect proofed(accented, text, max_pairs: 1).listed("UNATTACHED") == ["i hook 2 4"]
  expect proofed(accented, text, max_pairs: 1).listed("COLLISION") == ["i hook 2 3 50"]
  expect proofed(accented, text, max_pairs: 1).listed("MISSING").size == 2
}
