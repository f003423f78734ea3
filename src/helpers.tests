import ./protocol
import ./session { Session }

// Two accents, of which the A has an anchor for both, the i for one and the V for neither.
pub const accented = """
  GLYPH A 600 0..600 200..400 -
  GLYPH V 600 200..400 0..600 -
  GLYPH i 200 50..150 - -
  GLYPH acute 100 - 0..300 -
  GLYPH hook 0 -100..0 - -
  CHAR A A
  CHAR V V
  CHAR i i
  CHAR ' acute
  CHAR ; hook
  MARK acute top 150 1
  MARK hook low 0 0
  ANCHOR A top 300 2
  ANCHOR A low 350 0
  KERN A V -80
  ANCHOR i top 100 1
  ANCHOR acute top 160 2
  """

pub const ligatures = """
  GLYPH f_i 150
  GLYPH f_f_i 240
  JOIN f i = f_i
  JOIN f f i = f_f_i
  """

pub const groups = """
  GROUP FIRST @tall T V
  GROUP SECOND @round o e
  """

// Defines what each line of `source` says.
pub fn define_all(edit proof: Session, source: Str) {
  for line in source.lines() {
    command = protocol.parse(line) else continue
    :define(definition) = command else panic("not a definition: {line}")
    proof.define(definition)
  }
}

// A session whose font has these letters, each 100 units wide, and then what `source` defines.
pub fn session_with(letters: Str, source: Str = "") -> Session {
  var proof = Session()
  for letter in letters.chars {
    define_all(edit proof, "GLYPH {letter} 100\nCHAR {letter} {letter}")
  }

  define_all(edit proof, source)
  proof
}

pub fn shapes_of(edit proof: Session, chunk: [u8]) -> List<Text> {
  var out = ""
  proof.feed(chunk, edit out)
  out.lines().map(line => copy line.trim_prefix("SHAPE "))
}

pub fn flush_lines(edit proof: Session, max_pairs: u32 = 20) -> List<Text> {
  var out = ""
  proof.flush(max_pairs, edit out)
  out.lines().map(line => copy line.trim_prefix("SHAPE "))
}

// What a session wrote for a text, and then for the flush after it.
pub data Proofed { shapes: List<Text>, flushed: List<Text> }

// Sends a text and a flush to a new session, which has what `font` and then `rules` define.
pub fn proofed(font: Str, text: Str, rules: Str = "", max_pairs: u32 = 20) -> Proofed {
  var proof = session_with("", "{font}\n{rules}")
  shapes = shapes_of(edit proof, text)
  Proofed { shapes, flushed: flush_lines(edit proof, max_pairs) }
}

pub fn Proofed.lines(self) -> List<Text> { @shapes + @flushed }

// The report's lines that begin with this word, without it.
pub fn Proofed.listed(self, word: Str) -> List<Text> {
  @flushed.filter_map(line => copy try line.strip_prefix("{word} "))
}
