// Decodes UTF-8 that arrives in chunks, which may end in the middle of a character.

pub type Decoder {
  pub readonly partial: List<u8> = [],  // the start of a character whose end hasn't arrived
  pub readonly is_broken: Bool = false,
}

pub fn Decoder.new() -> Decoder { Decoder {} }

// Returns the characters that this chunk completes. An invalid byte breaks the decoder, which then
// returns just those before it.
pub fn Decoder.feed(edit self, chunk: [u8]) -> List<Char> {
  require not @is_broken

  bytes = concat([@partial, chunk])
  whole = bytes.trim_partial_char()
  var characters = List<Char>(), at = 0
  while whole.decode_char(at) is some((character, size)) {
    characters.push(character)
    at += size
  }

  @is_broken = at < whole.size
  @partial = copy bytes[whole.size..]
  characters
}

test "text is the same in chunks of any size" (characters: List<Char>) {
  text = Text.from_chars(characters)
  for size in 1..=5 {
    var decoder = Decoder(), decoded = List<Char>()
    for chunk in text.bytes.chunks(size) { decoded.append(decoder.feed(chunk)) }
    expect decoded == characters and decoder.partial.is_empty()
  }
}

test "a stray, overlong or surrogate sequence breaks the decoder" {
  invalid: List<u8> = each([0xFF], [0x80], [0xC3], [0xC0, 0x80], [0xED, 0xA0, 0x80])
  var decoder = Decoder()
  expect decoder.feed(concat(["a", invalid, "b"])) == ['a']
  expect decoder.is_broken
}
