import ./helpers { define_all, flush_lines, session_with, shapes_of }
import ./rejection { Rejection }

// There are two bands. The f overhangs at the top, where the l has ink and the period doesn't.
const serif = """
  GLYPH f 100 20..60 20..180
  GLYPH l 100 20..80 20..80
  GLYPH period 40 10..30 -
  GLYPH space 60
  CHAR f f
  CHAR l l
  CHAR . period
  CHAR U+0020 space
  """

fn collisions_in(text: Str, rules: Str = "", max_count: u32 = 20) -> List<Text> {
  var proof = session_with("", "{serif}\n{rules}")
  _ = shapes_of(edit proof, text)
  flush_lines(edit proof, max_count).filter_map(line => copy try line.strip_prefix("COLLISION "))
}

// Ink has to overlap in the same band, and not just touch.
expect collisions_in("fl") == ["f l 1 0 60"]
expect collisions_in(each("lf", "f.", "f l")) == []
expect collisions_in("fl", "KERN f l 59") == ["f l 1 0 1"]
expect collisions_in("fl", "KERN f l 60") == []
expect collisions_in("ll", "KERN l l -160") == []  // The second l has jumped over the first.

// An overhang reaches over other shapes, but not over a line ending or a missing character.
expect collisions_in("f.l") == ["f l 1 0 20"]
expect collisions_in("f.l", "KERN period l -31") == ["f l 1 0 51", "period l 1 1 1"]
expect collisions_in(each("f\nl", "f?l")) == []

// A joined form has its own profile.
expect collisions_in("fll", "GLYPH f_l 200 20..180 20..180\nJOIN f l = f_l") == []

// The most frequent come first, with their first place and their worst depth.
expect collisions_in("ff\nf.l\nfl\nf.l") == ["f l 3 3 60", "f f 1 0 60"]
expect collisions_in("ff\nfl\nfl", max_count: 1) == ["f l 2 3 60"]
expect collisions_in("fl\nff") == ["f l 1 0 60", "f f 1 3 60"]

test "a shape is compared with the 16 before it that have ink" {
  swash = "GLYPH Q 100 - 0..9000\nCHAR Q Q"
  expect collisions_in("Q" + ". ".repeat(15) + "l", swash).size == 1
  expect collisions_in("Q" + ". ".repeat(16) + "l", swash) == []
}

test "every profile in a font has the same number of bands" {
  var proof = session_with("", serif)
  expect define_all(edit proof, "GLYPH o 100 0..100") fails Rejection { reason: :bands, .. }
}
