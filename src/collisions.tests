import ./helpers { define_all, flush_lines, proofed, session_with, shapes_of }
import ./errors { ErrorReply }

// There are two bands. The f overhangs at the top, where the l has ink and the period doesn't.
const serif = """
  GLYPH f 100 20..60 20..180
  GLYPH l 100 20..80 20..80
  GLYPH period 40 10..30 -
  GLYPH space 60
  CHAR f f
  CHAR l l
  CHAR . period
  CHAR U+0020 space
  """

// Ink has to overlap in the same band, and not just touch.
expect proofed(serif, "fl").listed("COLLISION") == ["f l 1 0 60"]
expect proofed(serif, each("lf", "f.", "f l")).listed("COLLISION") == []
expect proofed(serif, "fl", "KERN f l 59").listed("COLLISION") == ["f l 1 0 1"]
expect proofed(serif, "fl", "KERN f l 60").listed("COLLISION") == []

// The second l has jumped over the first.
expect proofed(serif, "ll", "KERN l l -160").listed("COLLISION") == []

// An overhang reaches over other shapes, but not over a line ending or a missing character.
expect proofed(serif, "f.l").listed("COLLISION") == ["f l 1 0 20"]

expect proofed(serif, "f.l", "KERN period l -31").listed("COLLISION")
  == ["f l 1 0 51", "period l 1 1 1"]

expect proofed(serif, each("f\nl", "f?l")).listed("COLLISION") == []

// A joined form has its own profile.
expect proofed(serif, "fll", "GLYPH f_l 200 20..180 20..180\nJOIN f l = f_l").listed("COLLISION")
  == []

// The most frequent come first, with their first place and their worst depth.
expect proofed(serif, "ff\nf.l\nfl\nf.l").listed("COLLISION") == ["f l 3 3 60", "f f 1 0 60"]
expect proofed(serif, "ff\nfl\nfl", max_pairs: 1).listed("COLLISION") == ["f l 2 3 60"]
expect proofed(serif, "fl\nff").listed("COLLISION") == ["f l 1 0 60", "f f 1 3 60"]

test "a shape is compared with the 16 before it that have ink" {
  swash = "GLYPH Q 100 - 0..9000\nCHAR Q Q"
  expect proofed(serif, "Q" + ". ".repeat(15) + "l", swash).listed("COLLISION").size == 1
  expect proofed(serif, "Q" + ". ".repeat(16) + "l", swash).listed("COLLISION") == []
}

test "every profile in a font has the same number of bands" {
  var proof = session_with("", serif)
  expect define_all(edit proof, "GLYPH o 100 0..100") fails ErrorReply { reason: :bands, .. }
}
