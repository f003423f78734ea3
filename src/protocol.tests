expect parse(each("", "  ", "# GLYPH a 1")) is none
expect parse("GLYPH a.alt 1000000") == :define(:glyph(Glyph { name: "a.alt", width: 1_000_000 }))
expect parse("CHAR # numbersign") == :define(:character('#', "numbersign"))
expect parse("JOIN = = = equal_equal") == :define(:join(['=', '='], "equal_equal"))

expect parse("MARK a top -1000000 1000")
  == :define(:mark("a", "top", Point { x: -1_000_000, y: 1000 }))

expect parse("ANCHOR a top 1000000 -1000")
  == :define(:anchor("a", "top", Point { x: 1_000_000, y: -1000 }))

expect parse(each("IGNORE ~", "IGNORE U+007E")) == :define(:ignore('~'))
expect parse("TEXT 12") == :text(12)
expect parse(each("TEXT", "TEXT -1", "TEXT 1 2")) fails ErrorReply { reason: :bad_size, .. }
expect parse("LINE  # a ") == :line(copy " # a \n".bytes)
expect parse(each("LINE", "LINE ")) == :line(['\n'])
expect parse("FLUSH") == :flush(20) and parse("FLUSH 0") == :flush(0)
expect parse(each("FLUSH -1", "FLUSH 1 2")) fails ErrorReply { reason: :syntax, .. }
expect parse("glyph a 1") fails ErrorReply { reason: :unknown_command, .. }

test "a malformed definition is refused" {
  line = each(
    "GLYPH a",
    "GLYPH a -1",
    "GLYPH a 1.5",
    "GLYPH a 1000001",
    "GLYPH a 99999999999999999999",
    "GLYPH @a 1",
    "CHAR ab a",
    "CHAR a",
    "GLYPH a 1 5",
    "GLYPH a 1 5..5",
    "GLYPH a 1 0..1000001",
    "GLYPH a 1 1..2..3",
    "GROUP FIRST @a",
    "GROUP FIRST a a",
    "GROUP FIRST @ a",
    "GROUP LEFT @a a",
    "GROUP FIRST @a @b",
    "KERN a b",
    "KERN a b -0.5",
    "KERN a b -1000001",
    "JOIN f = f",
    "JOIN f i f_i",
    "JOIN f U+000A = f",
    "JOIN a b c d e f g h i j k l m n o p q = long",
    "MARK a top 0",
    "MARK a top 0 0 0",
    "MARK a t,p 0 0",
    "MARK a top 0 -1001",
    "MARK a top 0 0.5",
    "ANCHOR V top 0",
    "ANCHOR V top 0 1001",
    "ANCHOR V top 1000001 0",
    "ANCHOR @a top 0 0",
    "ANCHOR V @top 0 0",
    "IGNORE",
    "IGNORE ab",
    "IGNORE a b",
  )
  expect parse(line) fails ErrorReply { reason: :syntax, .. }
}

test "a name has at most 63 bytes" {
  name = "a".repeat(63)
  expect parse("GLYPH {name} 1") is not none
  expect parse("GLYPH {name}a 1") fails ErrorReply { reason: :syntax, .. }
}

test "a glyph can't be named - alone, but an anchor or a group can" {
  expect parse("GLYPH - 500") fails ErrorReply { reason: :syntax, .. }
  line = each("GLYPH a-b 500", "GLYPH -- 500", "ANCHOR a - 0 0", "MARK a - 0 0", "GROUP FIRST @- a")
  expect parse(line) is not none
}

test "a profile has at most 32 bands" {
  bands = " -5..-1".repeat(32)
  expect parse("GLYPH a 0{bands}") is not none
  expect parse("GLYPH a 0{bands} -") fails ErrorReply { reason: :syntax, .. }
}

test "a character that isn't UTF-8 is refused" {
  expect parse(concat(["CHAR ", [0xE9], " eacute"])) fails ErrorReply { reason: :syntax, .. }
}
