// Decodes UTF-8 that arrives in chunks, which may end in the middle of a character.

pub type Decoder {
  pub readonly partial: List<u8> = [],  // the start of a character whose end hasn't arrived
  pub readonly is_broken: Bool = false,
  pub readonly received: ProofOnly<List<u8>> = proof_only([]),
  pub readonly text: ProofOnly<List<Char>> = proof_only([]),  // all that it has returned
  decoded: ProofOnly<List<u8>> = proof_only([]),              // the bytes of that text
}
  // However the bytes were cut, the text is all of their characters, up to the first invalid one.
  claim codes_of(@text) == utf8_chars(@received)

  // Valid text is never refused, even while only part of it has come.
  claim is_utf8(@received) == (not @is_broken and @partial.is_empty())
  claim if @is_broken { is_invalid(@received) }

  // A fault is noticed within a character's length.
  claim @partial.size <= 3

  claim is_utf8(@decoded) and codes_of(@text) == utf8_chars(@decoded)
  claim @is_broken or @received == @decoded + @partial

pub fn Decoder.new() -> Decoder { Decoder {} }

// Returns the characters that this chunk completes. An invalid byte breaks the decoder, which then
// returns just those before it.
pub fn Decoder.feed(edit self, chunk: [u8]) -> List<Char> {
  require not @is_broken
  claim @received == old @received + chunk and @text == old @text + result

  bytes = concat([@partial, chunk])
  whole = bytes.trim_partial_char()
  var characters = List<Char>(), at = 0
  while whole.decode_char(at) is some((character, size)) {
    invariant 0 <= at <= whole.size and is_utf8(bytes[..at])
    invariant codes_of(characters) == utf8_chars(bytes[..at])

    prove Int(character) == utf8_point(whole, at)
    proof one_more_character(bytes, at)
    characters.push(character)
    at += size
  }

  @is_broken = at < whole.size
  @partial = copy bytes[whole.size..]

  // Decoding stopped where no whole character begins, so the rest of the bytes add none.
  prove at == bytes.size or not utf8_whole(bytes, at)
  proof utf8_chars_join(@decoded + bytes[..at], bytes[at..])
  proof valid_tail(@decoded + bytes[..at], bytes[at..])
  prove if @is_broken { is_invalid(@received + chunk) } by {
    prove every rest: MoreBytes { not is_utf8(@received + chunk + rest.bytes) } by {
      prove not utf8_whole(bytes[at..] + rest.bytes, 0)
      valid_tail(@decoded + bytes[..at], bytes[at..] + rest.bytes)
    }
  }

  @received = proof_only(@received + chunk)
  @text = proof_only(@text + characters)
  @decoded = proof_only(@decoded + bytes[..at])
  characters
}

pub spec fn codes_of(text: [Char]) -> [Int] { text.map(character => Int(character)) }

pub proof fn same_codes(one: [Char], other: [Char]) {
  require codes_of(one) == codes_of(other)
  claim one == other
}

// Whether no bytes that follow these could make them UTF-8.
pub spec fn is_invalid(bytes: [u8]) -> Bool {
  every rest: MoreBytes { not is_utf8(bytes + rest.bytes) }
}

spec data MoreBytes { bytes: List<u8> }

proof fn valid_tail(head: [u8], tail: [u8]) {
  require is_utf8(head)
  claim if is_utf8(head + tail) { tail.is_empty() or utf8_whole(tail, 0) }
  decreases head.size

  if not is_utf8(head + tail) or tail.is_empty() { return }
  if not head.is_empty() {
    width = utf8_width(head[0])
    valid_tail(head[width..], tail)
  }
}

proof fn one_more_character(bytes: [u8], at: Int) {
  require 0 <= at < bytes.size and is_utf8(bytes[..at]) and utf8_whole(bytes, at)

  spec end = at + utf8_width(bytes[at])
  claim end <= bytes.size and is_utf8(bytes[..end])
  claim utf8_chars(bytes[..end]) == utf8_chars(bytes[..at]) + [utf8_point(bytes, at)]

  utf8_join(bytes[..at], bytes[at..end])
}

test "text is the same in chunks of any size" (characters: List<Char>) {
  text = Text.from_chars(characters)
  for size in 1..=5 {
    var decoder = Decoder(), decoded = List<Char>()
    for chunk in text.bytes.chunks(size) { decoded.append(decoder.feed(chunk)) }
    expect decoded == characters and decoder.partial.is_empty()
  }
}

test "a stray, overlong or surrogate sequence breaks the decoder" {
  invalid: List<u8> = each([0xFF], [0x80], [0xC3], [0xC0, 0x80], [0xED, 0xA0, 0x80])
  var decoder = Decoder()
  expect decoder.feed(concat(["a", invalid, "b"])) == ['a']
  expect decoder.is_broken
}
