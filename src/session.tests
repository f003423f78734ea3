import ./helpers { define_all, flush_lines, session_with, shapes_of }

test "positions add up across chunks, and start again on each line" {
  var proof = session_with("a", "GLYPH space 250\nCHAR U+0020 space")
  expect shapes_of(edit proof, "a ") == ["0 1 1 0 a - -", "1 1 1 100 space - -"]
  expect shapes_of(edit proof, "a\r\na")
    == ["2 1 1 350 a - -", "3 1 1 450 <return> - -", "4 1 1 450 <newline> - -", "5 1 2 0 a - -"]
}

test "a missing character has a shape, which is as wide as .notdef if there is one" {
  var bare = session_with("a"), boxed = session_with("a", "GLYPH .notdef 600")
  expect shapes_of(edit bare, "😀a") == ["0 1 1 0 <missing> - -", "1 1 1 0 a - -"]
  expect shapes_of(edit boxed, "😀a") == ["0 1 1 0 <missing> - -", "1 1 1 600 a - -"]
}

test "a line ending can't be given a glyph" {
  var proof = session_with("a")
  code = each("U+000A", "U+000D")
  expect define_all(edit proof, "CHAR {code} a") fails Rejection { reason: :syntax, .. }
}

test "the font is fixed once there is text" {
  var proof = session_with("a")
  _ = shapes_of(edit proof, "a")
  expect define_all(edit proof, "GLYPH b 1") fails Rejection { reason: :too_late, .. }
}

// ## Joined forms

const ligatures = """
  GLYPH f_i 150
  GLYPH f_f_i 240
  JOIN f i = f_i
  JOIN f f i = f_f_i
  """

test "a joined form is found across chunks, and sent as soon as it's certain" {
  var proof = session_with("fio", ligatures)
  expect shapes_of(edit proof, "of") == ["0 1 1 0 o - -"]
  expect shapes_of(edit proof, "f") == []
  expect shapes_of(edit proof, "i") == ["1 3 1 100 f_f_i f,f,i -"]
  expect shapes_of(edit proof, "o") == ["4 1 1 340 o - -"]
}

test "when a long rule fails, its letters can still join in other ways" {
  var proof = session_with("fio", ligatures)
  expect shapes_of(edit proof, "fffi") == ["0 1 1 0 f - -", "1 3 1 100 f_f_i f,f,i -"]
  expect shapes_of(edit proof, "ffo") == ["4 1 1 340 f - -", "5 1 1 440 f - -", "6 1 1 540 o - -"]
}

test "the longest rule wins, whichever came first" {
  short = "JOIN a b = a"
  long = "JOIN a b c = b"
  var proof = session_with("abc", each("{short}\n{long}", "{long}\n{short}"))
  expect shapes_of(edit proof, "abcabb")
    == ["0 3 1 0 b a,b,c -", "3 2 1 100 a a,b -", "5 1 1 200 b - -"]
}

test "a flush gives held letters their shapes, and the line carries on" {
  var proof = session_with("fi", ligatures)
  expect shapes_of(edit proof, "ff") == []
  expect flush_lines(edit proof)[..2] == ["0 1 1 0 f - -", "1 1 1 100 f - -"]
  expect shapes_of(edit proof, "i") == ["2 1 1 200 i - -"]
}

test "a flush in the middle of a character is refused, and changes nothing" {
  var proof = session_with("f", "JOIN f é = f")
  expect shapes_of(edit proof, ['f', 0xC3]) == []
  expect flush_lines(edit proof) fails Rejection { reason: :mid_character, .. }
  expect shapes_of(edit proof, [0xA9]) == ["0 2 1 0 f f,é -"]
}

test "a join needs its glyph, and can't be defined twice" {
  var proof = session_with("fi", ligatures)
  expect define_all(edit proof, "JOIN f l = f_l") fails Rejection { reason: :undefined, .. }
  expect define_all(edit proof, "JOIN f i = f") fails Rejection { reason: :duplicate, .. }
}

// ## Kerning

const groups = """
  GROUP FIRST @tall T V
  GROUP SECOND @round o e
  """

test "the most specific rule wins, whichever came first" {
  rules = ["KERN T o 0", "KERN T @round -10", "KERN @tall o -20", "KERN @tall @round -30"]
  shapes = ["100 o - T,o", "90 o - T,@round", "80 o - @tall,o", "70 o - @tall,@round", "100 o - -"]
  best = each(0..5)
  defined = each(copy rules[best..], rules[best..].reversed()).join("\n")
  var proof = session_with("TVoe", "{groups}\n{defined}")
  expect shapes_of(edit proof, "To")[1] == "1 1 1 {shapes[best]}"
}

test "a rule has a direction, and covers members that are added after it" {
  var proof = session_with("TVoec", "{groups}\nKERN @tall @round -30\nGROUP SECOND @round c")
  expect shapes_of(edit proof, "oVc")
    == ["0 1 1 0 o - -", "1 1 1 100 V - -", "2 1 1 170 c - @tall,@round"]
}

test "a joined form is kerned as itself, and not as its letters" {
  var proof = session_with("fio", "{ligatures}\nKERN o f -1\nKERN i o -2\nKERN o f_i -300")
  expect shapes_of(edit proof, "ofio")
    == ["0 1 1 0 o - -", "1 2 1 -200 f_i f,i o,f_i", "3 1 1 -50 o - -"]
}

test "kerning crosses a flush, but not a line ending or a missing character" {
  var proof = session_with("a", "KERN a a -10")
  _ = shapes_of(edit proof, "a")
  _ = flush_lines(edit proof)
  shapes = shapes_of(edit proof, "a?a\na")
  expect shapes[0] == "1 1 1 90 a - a,a"
  expect shapes[2] == "3 1 1 190 a - -" and shapes[4] == "5 1 2 0 a - -"
}

test "a refused group or rule changes nothing" {
  var proof = session_with("TVoeW", "{groups}\nKERN @tall o -20")
  before = proof.draft
  (line, reason) = each(
    ("GROUP FIRST @wide W V", "duplicate"),
    ("GROUP FIRST @tall W X", "undefined"),
    ("KERN @tall o -5", "duplicate"),
    ("KERN @round o -5", "undefined"),
  )
  define_all(edit proof, line) catch refusal {
    expect refusal.reason.name == reason and proof.draft == before
    return
  }

  panic("{line} was accepted")
}

// ## Reports

test "missing characters are listed by frequency, for all of the text so far" {
  var proof = session_with("a")
  _ = shapes_of(edit proof, "aß\r\n😀é")
  expect flush_lines(edit proof)
    == ["MISSING U+00DF 1 1", "MISSING U+1F600 1 4", "MISSING U+00E9 1 5"]
  _ = shapes_of(edit proof, "é")
  expect flush_lines(edit proof)
    == ["MISSING U+00E9 2 5", "MISSING U+00DF 1 1", "MISSING U+1F600 1 4"]
}

test "a character that only occurs in a joined form isn't missing" {
  var proof = session_with("a", "JOIN - > = a")
  expect shapes_of(edit proof, "->") == ["0 2 1 0 a -,> -"]
  expect flush_lines(edit proof) == []
}

test "a rule is unused until it applies, even if it matched and was overridden" {
  var proof = session_with("TVoefi", "{ligatures}\n{groups}\nKERN @tall @round -30\nKERN T o 0")
  _ = shapes_of(edit proof, "Toffi")
  expect flush_lines(edit proof) == ["UNUSED join f,i", "UNUSED kern @tall,@round"]
  _ = shapes_of(edit proof, "Ve")
  expect flush_lines(edit proof) == ["UNUSED join f,i"]
}

test "a rule that the flush itself applies is used" {
  var proof = session_with("f", "JOIN f f = f\nJOIN f f i = f")
  expect shapes_of(edit proof, "ff") == []
  expect flush_lines(edit proof) == ["0 2 1 0 f f,f -", "UNUSED join f,f,i"]
}

test "a flush before any text lists every rule, and leaves the font open" {
  var proof = session_with("a", "KERN a a 1")
  expect flush_lines(edit proof) == ["UNUSED kern a,a"]
  define_all(edit proof, "GLYPH b 1")
}

test "a rule that's defined after a flush is listed once, after the earlier ones" {
  var proof = session_with("ab", "KERN a a 1")
  _ = flush_lines(edit proof)
  define_all(edit proof, "KERN a b 1\nKERN b b 1")
  expect flush_lines(edit proof) == ["UNUSED kern a,a", "UNUSED kern a,b", "UNUSED kern b,b"]
  define_all(edit proof, "KERN b a 1")
  _ = shapes_of(edit proof, "aba")
  expect flush_lines(edit proof) == ["UNUSED kern a,a", "UNUSED kern b,b"]
}
