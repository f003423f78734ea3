import ./helpers { define_all, flush_lines, ligatures, session_with, shapes_of }
import ./errors { ErrorReply }

test "a joined form is found across chunks, and sent as soon as it's certain" {
  var proof = session_with("fio", ligatures)
  expect shapes_of(edit proof, "of") == ["0 1 1 0 o - -"]
  expect shapes_of(edit proof, "f") == []
  expect shapes_of(edit proof, "i") == ["1 3 1 100 f_f_i f,f,i -"]
  expect shapes_of(edit proof, "o") == ["4 1 1 340 o - -"]
}

test "when a long rule fails, its letters can still join in other ways" {
  var proof = session_with("fio", ligatures)
  expect shapes_of(edit proof, "fffi") == ["0 1 1 0 f - -", "1 3 1 100 f_f_i f,f,i -"]
  expect shapes_of(edit proof, "ffo") == ["4 1 1 340 f - -", "5 1 1 440 f - -", "6 1 1 540 o - -"]
}

test "the longest rule wins, whichever came first" {
  short = "JOIN a b = a"
  long = "JOIN a b c = b"
  var proof = session_with("abc", each("{short}\n{long}", "{long}\n{short}"))
  expect shapes_of(edit proof, "abcabb")
    == ["0 3 1 0 b a,b,c -", "3 2 1 100 a a,b -", "5 1 1 200 b - -"]
}

test "a flush gives held letters their shapes, and the line carries on" {
  var proof = session_with("fi", ligatures)
  expect shapes_of(edit proof, "ff") == []
  expect flush_lines(edit proof)[..2] == ["0 1 1 0 f - -", "1 1 1 100 f - -"]
  expect shapes_of(edit proof, "i") == ["2 1 1 200 i - -"]
}

test "a join needs its glyph, and can't be defined twice" {
  var proof = session_with("fi", ligatures)
  expect define_all(edit proof, "JOIN f l = f_l") fails ErrorReply { reason: :undefined, .. }
  expect define_all(edit proof, "JOIN f i = f") fails ErrorReply { reason: :duplicate, .. }
}
