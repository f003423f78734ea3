import ./helpers { define_all, flush_lines, groups, ligatures, session_with, shapes_of }

test "missing characters are listed by frequency, for all of the text so far" {
  var proof = session_with("a")
  _ = shapes_of(edit proof, "aß\r\n😀é")
  expect flush_lines(edit proof)
    == ["MISSING U+00DF 1 1", "MISSING U+1F600 1 4", "MISSING U+00E9 1 5"]
  _ = shapes_of(edit proof, "é")
  expect flush_lines(edit proof)
    == ["MISSING U+00E9 2 5", "MISSING U+00DF 1 1", "MISSING U+1F600 1 4"]
}

test "a character that only occurs in a joined form isn't missing" {
  var proof = session_with("a", "JOIN - > = a")
  expect shapes_of(edit proof, "->") == ["0 2 1 0 a -,> -"]
  expect flush_lines(edit proof) == []
}

test "a rule is unused until it applies, even if it matched and was overridden" {
  var proof = session_with("TVoefi", "{ligatures}\n{groups}\nKERN @tall @round -30\nKERN T o 0")
  _ = shapes_of(edit proof, "Toffi")
  expect flush_lines(edit proof) == ["UNUSED join f,i", "UNUSED kern @tall,@round"]
  _ = shapes_of(edit proof, "Ve")
  expect flush_lines(edit proof) == ["UNUSED join f,i"]
}

test "a rule that the flush itself applies is used" {
  var proof = session_with("f", "JOIN f f = f\nJOIN f f i = f")
  expect shapes_of(edit proof, "ff") == []
  expect flush_lines(edit proof) == ["0 2 1 0 f f,f -", "UNUSED join f,f,i"]
}

test "a flush before any text lists every rule, and leaves the font open" {
  var proof = session_with("a", "KERN a a 1")
  expect flush_lines(edit proof) == ["UNUSED kern a,a"]
  define_all(edit proof, "GLYPH b 1")
}

test "a rule that's defined after a flush is listed once, after the earlier ones" {
  var proof = session_with("ab", "KERN a a 1")
  _ = flush_lines(edit proof)
  define_all(edit proof, "KERN a b 1\nKERN b b 1")
  expect flush_lines(edit proof) == ["UNUSED kern a,a", "UNUSED kern a,b", "UNUSED kern b,b"]
  define_all(edit proof, "KERN b a 1")
  _ = shapes_of(edit proof, "aba")
  expect flush_lines(edit proof) == ["UNUSED kern a,a", "UNUSED kern b,b"]
}
