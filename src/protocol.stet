// Parses a line into a command. Every name and number is checked here, where it comes in.
import ./anchors { Height, Point, max_height }
import ./collisions { Ink }
import ./font { Definition, Glyph, Offset, Width, max_units }
import ./kerning { Side }
import ./errors { ErrorReply }
import ./spelling

pub const default_max_pairs = 20

const max_bands = 32
const max_join_size = 16
const max_name_size = 63
const name_bytes = ascii_set_where(c => c is 'a'..='z' | 'A'..='Z' | '0'..='9' | '.' | '_' | '-')

pub type Command =
  | define(Definition)
  | text(size: u64)  // That many bytes of text follow.
  | line(List<u8>)   // This has its line feed.
  | flush(max_pairs: u32)

// Returns none for a blank line or a comment.
pub fn parse(line: [u8]) -> Command? {
  if line.trim_start().starts_with("#") { return none }
  verb = try line.words().first()
  match verb {
    "GLYPH" => :define(parse_glyph(arguments_of(line)))
    "CHAR" => :define(parse_char(arguments_of(line)))
    "JOIN" => :define(parse_join(arguments_of(line)))
    "GROUP" => :define(parse_group(arguments_of(line)))
    "KERN" => :define(parse_kern(arguments_of(line)))
    "MARK" => :define(parse_mark(arguments_of(line)))
    "ANCHOR" => :define(parse_anchor(arguments_of(line)))
    "IGNORE" => :define(parse_ignore(arguments_of(line)))
    "TEXT" => parse_text(line)
    "LINE" => parse_line(line)
    "FLUSH" => parse_flush(arguments_of(line))
    else => fail ErrorReply(:unknown_command, "that isn't a command")
  }
}

fn parse_text(line: [u8]) -> Command {
  if line.words().list() is [_, word] and word.to_u64() is some(size) { return :text(size) }
  fail ErrorReply(:bad_size, "expected TEXT size, in bytes")
}

// Only one blank follows the verb. Any others are text.
fn parse_line(line: [u8]) -> Command {
  rest = line.trim_start()["LINE".size..]
  :line(concat([if rest.is_empty() { rest } else { rest[1..] }, "\n"]))
}

fn arguments_of(line: [u8]) -> List<Str> {
  text = line.utf8() else fail expected("a command in UTF-8")
  text.words().list().split_off(1)
}

fn parse_glyph(arguments: [Str]) -> Definition {
  [name, width, ..] = arguments else fail expected("GLYPH name width band...")
  if name == "-" {
    fail unexpected(name, "a name that replies don't use for none")
  }

  bands = arguments[2..]
  if bands.size > max_bands { fail expected("at most {max_bands} bands") }
  :glyph(Glyph {
    name: parse_name(name),
    width: parse_width(width),
    profile: bands.map(parse_band),
  })
}

fn parse_band(word: Str) -> Ink? {
  if word == "-" { return none }
  [from_word, to_word] =
    word.split_text("..") else fail unexpected(word, "- or a band like 20..480")
  from = parse_offset(from_word)
  to = parse_offset(to_word)
  if from >= to { fail unexpected(word, "a band that ends after it begins") }
  Ink { from, to }
}

fn parse_char(arguments: [Str]) -> Definition {
  [character, glyph] = arguments else fail expected("CHAR character glyph")
  :character(parse_character(character), parse_name(glyph))
}

fn parse_join(arguments: [Str]) -> Definition {
  [.., "=", glyph] = arguments else fail expected("JOIN character character... = glyph")
  letters = arguments[..arguments.size - 2]
  if not 2 <= letters.size <= max_join_size { fail expected("2 to {max_join_size} characters") }
  :join(letters.map(parse_character), parse_name(glyph))
}

fn parse_group(arguments: [Str]) -> Definition {
  usage = "GROUP FIRST|SECOND @name glyph..."
  [side_word, name, _, ..] = arguments else fail expected(usage)
  if not name.starts_with("@") { fail expected(usage) }
  side: Side = match side_word {
    "FIRST" => :first
    "SECOND" => :second
    else => fail expected(usage)
  }

  :group(side, parse_target(name), arguments[2..].map(parse_name))
}

fn parse_kern(arguments: [Str]) -> Definition {
  [first, second, amount] = arguments else fail expected("KERN first second amount")
  :kern(parse_target(first), parse_target(second), parse_offset(amount))
}

fn parse_mark(arguments: [Str]) -> Definition {
  [glyph, name, x, y] = arguments else fail expected("MARK glyph name x y")
  :mark(parse_name(glyph), parse_name(name), parse_point(x, y))
}

fn parse_anchor(arguments: [Str]) -> Definition {
  [glyph, name, x, y] = arguments else fail expected("ANCHOR glyph name x y")
  :anchor(parse_name(glyph), parse_name(name), parse_point(x, y))
}

fn parse_point(x: Str, y: Str) -> Point { Point { x: parse_offset(x), y: parse_height(y) } }

fn parse_ignore(arguments: [Str]) -> Definition {
  [character] = arguments else fail expected("IGNORE character")
  :ignore(parse_character(character))
}

fn parse_flush(arguments: [Str]) -> Command {
  if arguments.is_empty() { return :flush(default_max_pairs) }
  if arguments is [word] and word.to_int() is some(number) and u32.of(number) is some(count) {
    return :flush(count)
  }

  fail expected("FLUSH, or FLUSH count")
}

fn parse_name(word: Str) -> Text {
  if not 1 <= word.size <= max_name_size or not word.bytes.all(byte => name_bytes.has(byte)) {
    fail unexpected(word, "a name of 1 to {max_name_size} letters, digits or ._-")
  }

  word
}

// The name of a glyph, or of a group with its @.
fn parse_target(word: Str) -> Text {
  if word.strip_prefix("@") is some(name) { "@{parse_name(name)}" } else { parse_name(word) }
}

fn parse_width(word: Str) -> Width {
  if word.to_int() is some(number) and Width.of(number) is some(width) { return width }
  fail unexpected(word, "a whole number from 0 to {max_units}")
}

fn parse_offset(word: Str) -> Offset {
  if word.to_int() is some(number) and Offset.of(number) is some(offset) { return offset }
  fail unexpected(word, "a whole number from -{max_units} to {max_units}")
}

fn parse_height(word: Str) -> Height {
  if word.to_int() is some(number) and Height.of(number) is some(height) { return height }
  fail unexpected(word, "a whole number from -{max_height} to {max_height}")
}

fn parse_character(word: Str) -> Char {
  character = spelling.parse_character(word)
    else fail unexpected(word, "one character, or a code like U+0020")
  if character is '\n' | '\r' {
    fail unexpected(word, "a character that isn't a line ending")
  }

  character
}

fn expected(usage: Str) -> ErrorReply { ErrorReply(:syntax, "expected {usage}") }

fn unexpected(word: Str, wanted: Str) -> ErrorReply {
  shown = word.first_chars(80).char_list().map(c => if c.is_unsafe_to_print() { '?' } else { c })
  expected("{wanted}, but got {Text.from_chars(shown)}")
}
