// How a character is written in commands and replies: as itself, or as U+ and its code in hex.
import unicode

pub fn parse_character(word: Str) -> Char? {
  if word.char_list() is [only] { return only }
  digits = try word.strip_prefix("U+")
  if not 4 <= digits.size <= 6 { return none }
  Char.of(try u32.of(try digits.parse_digits(16)))
}

// Uses the code for anything that could be invisible, or be taken for a separator.
pub fn spell(character: Char) -> Text {
  is_plain = unicode.is_letter(character) or (character is '!'..='~' and character != ',')
  if is_plain { "{character}" } else { code_of(character) }
}

pub fn code_of(character: Char) -> Text { "U+{Int(character).hex(4).upper_ascii()}" }

expect parse_character("é") == 'é' and parse_character("U") == 'U'
expect parse_character("U+0020") == ' ' and parse_character("U+1f600") == '😀'
expect parse_character(each("", "ab", "U+20", "U+D800", "U+110000", "U+-020")) is none
expect spell('é') == "é" and spell(',') == "U+002C" and spell('😀') == "U+1F600"

test "a spelling is one word, and reads back" (character: Char) {
  expect spell(character).words().count() == 1
  expect parse_character(spell(character)) == character
}
