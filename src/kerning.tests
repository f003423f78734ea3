import ./helpers { flush_lines, groups, ligatures, session_with, shapes_of }

test "the most specific rule wins, whichever came first" {
  rules = ["KERN T o 0", "KERN T @round -10", "KERN @tall o -20", "KERN @tall @round -30"]
  shapes = ["100 o - T,o", "90 o - T,@round", "80 o - @tall,o", "70 o - @tall,@round", "100 o - -"]
  best = each(0..5)
  defined = each(copy rules[best..], rules[best..].reversed()).join("\n")
  var proof = session_with("TVoe", "{groups}\n{defined}")
  expect shapes_of(edit proof, "To")[1] == "1 1 1 {shapes[best]}"
}

test "a rule has a direction, and covers members that are added after it" {
  var proof = session_with("TVoec", "{groups}\nKERN @tall @round -30\nGROUP SECOND @round c")
  expect shapes_of(edit proof, "oVc")
    == ["0 1 1 0 o - -", "1 1 1 100 V - -", "2 1 1 170 c - @tall,@round"]
}

test "a joined form is kerned as itself, and not as its letters" {
  var proof = session_with("fio", "{ligatures}\nKERN o f -1\nKERN i o -2\nKERN o f_i -300")
  expect shapes_of(edit proof, "ofio")
    == ["0 1 1 0 o - -", "1 2 1 -200 f_i f,i o,f_i", "3 1 1 -50 o - -"]
}

test "kerning crosses a flush, but not a line ending or a missing character" {
  var proof = session_with("a", "KERN a a -10")
  _ = shapes_of(edit proof, "a")
  _ = flush_lines(edit proof)
  shapes = shapes_of(edit proof, "a?a\na")
  expect shapes[0] == "1 1 1 90 a - a,a"
  expect shapes[2] == "3 1 1 190 a - -" and shapes[4] == "5 1 2 0 a - -"
}
