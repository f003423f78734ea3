// Compares a session with a slow model of the protocol, on random fonts and texts. The model sees
// all the text between two flushes at once, and calls none of the server's code.
import random { Rng }
import ./helpers { define_all, session_with }
import ./errors { ErrorReply }
import ./session { Session }

// Each of these letters has a glyph of the same name, and J and K are for joined forms.
const letters: List<Text> = ["a", "b", "c"]
const glyph_names: List<Text> = ["a", "b", "c", "J", "K"]
const anchor_names: List<Text> = ["top", "low"]

data Glyph { width: Int, bands: List<(Int, Int)?> }

data Draft {
  glyphs: Map<Text, Glyph> = Map(),
  joins: Map<Text, Text> = Map(),  // from letters to a glyph
  first_groups: Map<Text, Text> = Map(),
  second_groups: Map<Text, Text> = Map(),
  kerns: Map<Text, Int> = Map(),               // by the rule's name
  marks: Map<Text, (Text, Int, Int)> = Map(),  // from a glyph to its point's name, x and y
  anchors: Map<Text, (Int, Int)> = Map(),      // by the rule's name
  ignored: List<Char> = [],
}

data Placed {
  text: Text,
  start: Int,
  line: Int,
  x: Int,
  glyph: Text,
  join: Text,
  kern: Text,
  rise: Int = 0,
  anchor: Text = "-",
  host_start: Int? = none,
}

fn pick(edit rng: Rng, choices: [Text]) -> Text { choices[rng.below(choices.size)] }

fn random_word(edit rng: Rng, choices: [Text], size: Int) -> Text {
  var word = ""
  for _ in 0..size { word.add(pick(edit rng, choices)) }
  word
}

fn random_draft(edit rng: Rng) -> Draft {
  var draft = Draft {}
  max_width = [2, 8, 8][rng.below(3)]  // Narrow glyphs pile up, and reach past the 16 before them.
  for name in glyph_names + [".notdef"] {
    if name == ".notdef" and rng.below(2) == 0 { continue }
    var glyph = Glyph { width: rng.below(max_width), bands: [] }
    band_count = if rng.below(4) == 0 { 0 } else { 3 }
    for _ in 0..band_count {
      from = rng.below(8) - 3
      glyph.bands.push(if rng.below(3) == 0 { none } else { (from, from + 1 + rng.below(9)) })
    }

    draft.glyphs[name] = glyph
    if rng.below(4) > 0 { draft.first_groups[name] = pick(edit rng, ["@p", "@q"]) }
    if rng.below(4) > 0 { draft.second_groups[name] = pick(edit rng, ["@p", "@r"]) }
  }

  for _ in 0..rng.below(8) {
    size = 2 + rng.below(3)
    draft.joins[random_word(edit rng, letters + ["é"], size)] = pick(edit rng, glyph_names)
  }

  for _ in 0..rng.below(20) {
    first = pick(edit rng, glyph_names + draft.first_groups.values())
    second = pick(edit rng, glyph_names + draft.second_groups.values())
    draft.kerns["{first},{second}"] = rng.below(12) - 8
  }

  if rng.below(2) == 0 {
    draft.ignored.push('~')
    for character in "cé".chars {
      if rng.below(4) == 0 { draft.ignored.push(character) }
    }
  }

  if rng.below(3) == 0 { return draft }
  for glyph in draft.glyphs.keys() {
    if rng.below(3) == 0 {
      name = pick(edit rng, anchor_names)
      draft.marks[glyph] = (name, rng.below(8) - 3, rng.below(3) - 1)
    }

    for name in anchor_names {
      if rng.below(2) == 0 {
        draft.anchors["{glyph},{name}"] = (rng.below(8) - 3, rng.below(5) - 2)
      }
    }
  }

  draft
}

fn separated(word: Str, separator: Str) -> Text {
  word.char_list().map(character => "{character}").join(separator)
}

fn Draft.source(self) -> Text {
  var source = ""
  for name, glyph in @glyphs {
    bands = glyph.bands.map(band => if band is some((from, to)) { "{from}..{to}" } else { "-" })
    source.add("GLYPH {name} {glyph.width} {bands.join(" ")}\n")
  }

  for letter in letters { source.add("CHAR {letter} {letter}\n") }
  for word, glyph in @joins { source.add("JOIN {separated(word, " ")} = {glyph}\n") }
  for glyph, group in @first_groups { source.add("GROUP FIRST {group} {glyph}\n") }
  for glyph, group in @second_groups { source.add("GROUP SECOND {group} {glyph}\n") }
  for name, amount in @kerns { source.add("KERN {name.replace(",", " ")} {amount}\n") }
  for name, (x, y) in @anchors { source.add("ANCHOR {name.replace(",", " ")} {x} {y}\n") }
  for glyph, (name, x, y) in @marks { source.add("MARK {glyph} {name} {x} {y}\n") }
  for character in @ignored { source.add("IGNORE {character}\n") }
  source
}

fn Draft.without_ignored(self, text: Str) -> Text {
  Text.from_chars(text.char_list().filter(character => not @ignored.has(character)))
}

fn Draft.kern_name(self, first: Str, second: Str) -> Text {
  first_group = @first_groups.get(first) else "none"
  second_group = @second_groups.get(second) else "none"
  names = [
    "{first},{second}",
    "{first},{second_group}",
    "{first_group},{second}",
    "{first_group},{second_group}",
  ]
  names.first_where(name => @kerns.has(name)) else "-"
}

fn Draft.width(self, shape: Placed) -> Int {
  name: Text = if shape.glyph == "<missing>" { ".notdef" } else { shape.glyph }
  @glyphs.get(name)?.width else 0
}

fn Draft.takes_room(self, shape: Placed) -> Bool {
  not @marks.has(shape.glyph) and shape.glyph != "<ignored>"
}

// Moves a mark to its place after these shapes of its line.
fn Draft.as_mark(self, mark: Placed, line: [Placed]) -> Placed {
  (name, own_x, own_y) = @marks[mark.glyph]
  base_at = line.find_last_where(shape => @takes_room(shape))
  candidates = line[(base_at else 0)..]
  if candidates.last_where(shape => @anchors.has("{shape.glyph},{name}")) is some(host) {
    anchor = "{host.glyph},{name}"
    (x, y) = @anchors[anchor]
    return Placed {
      ..mark,
      kern: "-",
      x: host.x + x - own_x,
      rise: host.rise + y - own_y,
      anchor,
      host_start: host.start,
    }
  }

  Placed {
    ..mark,
    kern: "-",
    x: if base_at is some(at) { line[at].x + @width(line[at]) } else { 0 },
  }
}

// A passage is the text between two flushes.
fn Draft.shapes(self, passages: [Text]) -> List<Placed> {
  text = passages.join("")
  ends = List.filled_by(passages.size, at => passages[..=at].join("").size)
  var shapes = List<Placed>(), done = "", line_start = 0
  while ends.first_where(end => end > done.size) is some(passage_end) {
    rest = text[done.size..passage_end]
    visible = @without_ignored(rest)
    joined = copy @joins.keys().filter(word => visible.starts_with(word)).max_by(word => word.size)
    shown: Text = joined else visible.first_chars(1)
    glyph: Text = @joins.get(shown) else match shown {
      "" => "<ignored>"
      "\n" => "<newline>"
      "\r" => "<return>"
      else => if letters.has(shown) { shown } else { "<missing>" }
    }

    var covered = ""
    for character in rest.chars {
      covered.push_char(character)
      if shown != "" and @without_ignored(covered) == shown { break }
    }

    spacing = shapes[line_start..].filter(shape => @takes_room(shape))
    kern = @kern_name(spacing.last()?.glyph else "none", glyph)
    x = spacing.sum(shape => @width(shape))
      + spacing.sum(shape => @kerns.get(shape.kern) else 0)
      + (@kerns.get(kern) else 0)
    placed = Placed {
      text: covered,
      start: done.char_count(),
      line: 1 + done.count("\n"),
      x,
      glyph,
      join: if joined is none { "-" } else { separated(shown, ",") },
      kern,
    }

    shapes.push(if @marks.has(glyph) { @as_mark(placed, shapes[line_start..]) } else { placed })
    done.add(covered)
    if shown == "\n" { line_start = shapes.size }
  }

  shapes
}

fn Draft.ink(self, shape: Placed, band: Int) -> (Int, Int)? {
  bands = (try @glyphs.get(shape.glyph)).bands
  if 0 <= band - shape.rise < bands.size { bands[band - shape.rise] } else { none }
}

// The depth in each band where two shapes cover the same unit of the line.
fn Draft.depths(self, first: Placed, second: Placed) -> List<Int> {
  [first.rise, first.rise + 1, first.rise + 2].filter_map(band => {
    (from, to) = try @ink(first, band)
    (next_from, next_to) = try @ink(second, band)
    for unit in first.x + from..first.x + to {
      if second.x + next_from <= unit < second.x + next_to {
        return first.x + to - second.x - next_from
      }
    }

    none
  })
}

fn Draft.has_ink(self, shape: Placed) -> Bool {
  @glyphs.get(shape.glyph) is some(glyph) and glyph.bands.any(band => band is not none)
}

// These few glyphs can't make too many pairs to count, so src/main.tests and test/reports.py have
// those cases.
fn Draft.report(self, shapes: [Placed], max_pairs: Int) -> Text {
  var missing = Map<Text, List<Int>>(), collisions = Map<Text, List<(Int, Int)>>()
  var unattached = Map<Text, List<Int>>()
  for at, second in shapes {
    if @marks.has(second.glyph) and second.anchor == "-" {
      bases = shapes[..at].filter(shape => @takes_room(shape) and shape.line == second.line)
      unattached.get_or_insert("{bases.last()?.glyph else "-"} {second.glyph}", [])
        .push(second.start)
    }

    if second.glyph == "<missing>" {
      missing.get_or_insert(@without_ignored(second.text), []).push(second.start)
    }

    for before, first in shapes[..at] {
      between = shapes[before + 1..at]
      if between.any(shape => shape.glyph is "<newline>" | "<missing>") { continue }
      if between.count(shape => @has_ink(shape)) >= 16 { continue }
      if second.host_start == first.start { continue }
      depth = @depths(first, second).max() else continue
      collisions.get_or_insert("{first.glyph} {second.glyph}", []).push((first.start, depth))
    }
  }

  var out = ""
  for (text, starts) in missing.into_list().sorted_by(entry => -entry.1.size) {
    code = if text == "é" { "U+00E9" } else if text == "~" { "U+007E" } else { "U+1F600" }
    out.add("MISSING {code} {starts.size} {starts[0]}\n")
  }

  ranked_unattached = unattached.into_list().first_items(65_536).sorted_by(entry => -entry.1.size)
  for (pair, starts) in ranked_unattached.first_items(max_pairs) {
    out.add("UNATTACHED {pair} {starts.size} {starts[0]}\n")
  }

  ranked = collisions.into_list().first_items(262_144).sorted_by(entry => -entry.1.size)
  for (pair, found) in ranked.first_items(max_pairs) {
    worst = found.map(one => one.1).max() else panic("a listed pair has collided")
    out.add("COLLISION {pair} {found.size} {found[0].0} {worst}\n")
  }

  for name in @joins.keys().map(word => separated(word, ",")) {
    if not shapes.any(shape => shape.join == name) { out.add("UNUSED join {name}\n") }
  }

  for name, _ in @kerns {
    if not shapes.any(shape => shape.kern == name) { out.add("UNUSED kern {name}\n") }
  }

  for name, _ in @anchors {
    if not shapes.any(shape => shape.anchor == name) { out.add("UNUSED anchor {name}\n") }
  }

  out
}

// The lines for the shapes of the last passage.
fn Draft.new_lines(self, passages: [Text]) -> Text {
  start = passages[..passages.size - 1].join("").char_count()
  var out = ""
  for shape in @shapes(passages).filter(shape => shape.start >= start) {
    out.add("SHAPE {shape.start} {shape.text.char_count()} {shape.line} {shape.x} ")
    out.add("{shape.glyph} {shape.join} {shape.kern}")
    if @marks.has(shape.glyph) { out.add(" {shape.rise} {shape.anchor}") }
    out.add("\n")
  }

  out
}

// ## Running a session beside it

// Definitions that have to be refused once `line` is accepted, each with its reason.
fn mistakes_after(line: Str) -> List<(Text, Text)> {
  match line.words().list() {
    ["GLYPH", name, _] => [("GLYPH {name} 99 0..1", "duplicate"), ("CHAR é X", "undefined")]
    ["GLYPH", name, ..] => [("GLYPH {name} 99", "duplicate"), ("GLYPH X 99 0..1", "bands")]
    ["CHAR", letter, _] => [("CHAR {letter} K", "duplicate"), ("JOIN {letter} a = X", "undefined")]
    ["GROUP", side, group, glyph] => [
      ("GROUP {side} @new K {glyph}", "duplicate"),
      ("GROUP {side} {group} K X", "undefined"),
    ]
    ["KERN", first, second, _] => [
      ("KERN {first} {second} 99", "duplicate"),
      ("KERN {first} @new 99", "undefined"),
      ("KERN @new {second} 99", "undefined"),
    ]
    ["MARK", glyph, ..] => [("MARK {glyph} new 9 9", "duplicate"), ("MARK X top 9 9", "undefined")]
    ["ANCHOR", glyph, name, ..] => [
      ("ANCHOR {glyph} {name} 9 9", "duplicate"),
      ("ANCHOR X {name} 9 9", "undefined"),
    ]
    ["IGNORE", _] => [(line, "duplicate")]
    else => [("{line.cut('=').0}= K", "duplicate")]
  }
}

fn define_with_mistakes(edit rng: Rng, draft: Draft) -> Session {
  var proof = session_with("")
  source = draft.source()
  for line in source.lines() {
    define_all(edit proof, line)
    for (mistake, reason) in mistakes_after(line) {
      if rng.below(3) == 0 { expect refusal_of(edit proof, mistake) == reason }
    }
  }

  proof
}

fn refusal_of(edit proof: Session, line: Str) -> Text? {
  define_all(edit proof, line) catch refusal { return refusal.reason.name }
  none
}

fn random_passages(edit rng: Rng, draft: Draft) -> List<Text> {
  rare: List<Text> = if rng.below(3) == 0 { [] } else { ["é", "😀", "~", "\n", "\r"] }
  ignored = draft.ignored.flat_map(character => ["{character}", "{character}{character}"])
  var passages = List<Text>()
  for _ in 0..=rng.below(4) {
    max_size = [4, 60][rng.below(2)]
    size = rng.below(max_size)
    passages.push(random_word(edit rng, letters + letters + letters + rare + ignored, size))
  }

  passages
}

// Cuts the text at random bytes, and tries commands that have to be refused between the chunks.
fn feed_in_chunks(edit rng: Rng, edit proof: Session, text: Str, edit out: Text) {
  var sent = 0
  while sent < text.size {
    end = min(sent + rng.below(8), text.size)
    proof.feed(text.bytes[sent..end], edit out)
    sent = end
    expect refusal_of(edit proof, "CHAR é a") == "too_late"
    if text.bytes[..sent].utf8() is none {
      expect proof.flush(20, edit out) fails ErrorReply { reason: :mid_character, .. }
    }
  }
}

fn compare_with_model(edit rng: Rng, draft: Draft) {
  passages = random_passages(edit rng, draft)
  var proof = define_with_mistakes(edit rng, draft)
  for at, passage in passages {
    max_pairs = rng.below(30)
    var out = ""
    feed_in_chunks(edit rng, edit proof, passage, edit out)
    proof.flush(u32(max_pairs), edit out)
    so_far = passages[..=at]
    expect out == draft.new_lines(so_far) + draft.report(draft.shapes(so_far), max_pairs)
  }
}

test "a session agrees with the model, wherever its text is cut" (seed: u64) {
  var rng = random.new(seed)
  draft = random_draft(edit rng)
  compare_with_model(edit rng, draft)
}

// Leaves out each line's place and size, and the shapes that have only ignored characters.
fn without_places(reply: Str) -> List<Text> {
  reply.lines().filter(line => not line.contains("<ignored>")).map(line => {
    var words = line.words().list()
    match words[0] {
      "SHAPE" => words.remove_range(1, 3)
      "MISSING" => words.remove_range(3, 4)
      "UNATTACHED" | "COLLISION" => words.remove_range(4, 5)
      else => {}
    }

    words.join(" ")
  })
}

test "ignored characters change nothing but places and sizes" (seed: u64) {
  var rng = random.new(seed)
  var draft = random_draft(edit rng)
  draft.ignored.push_unique('~')
  var proof = session_with("", draft.source())
  var bare = session_with("", Draft { ..draft, ignored: [] }.source())
  for passage in random_passages(edit rng, draft) {
    max_pairs = u32(rng.below(8))
    var out = "", bare_out = ""
    feed_in_chunks(edit rng, edit proof, passage, edit out)
    bare.feed(draft.without_ignored(passage), edit bare_out)
    expect without_places(out) == without_places(bare_out)

    proof.flush(max_pairs, edit out)
    bare.flush(max_pairs, edit bare_out)
    expect without_places(out) == without_places(bare_out)
  }
}

// src/hosts.stet keeps such glyphs apart from the others.
test "a session agrees with the model when some glyphs have hundreds of anchors" (seed: u64) {
  var rng = random.new(seed)
  var draft = random_draft(edit rng)
  for _ in 0..2 {
    glyph = pick(edit rng, glyph_names)
    for n in 0..256 { draft.anchors["{glyph},spare{n}"] = (0, 0) }
  }

  compare_with_model(edit rng, draft)
}

test "text that stops being UTF-8 is set as if it had ended there" (seed: u64) {
  var rng = random.new(seed)
  draft = random_draft(edit rng)
  text = random_passages(edit rng, draft)[0]
  faults: List<List<u8>> = [[0xFF], [0x80], [0xC3], [0xC0, 0x80], [0xED, 0xA0, 0x80], [0xF0, 0x9F]]
  bytes = concat([text, faults[rng.below(faults.size)], "abc"])

  var proof = session_with("", draft.source()), out = ""
  for chunk in bytes.chunks(1 + rng.below(8)) {
    proof.feed(chunk, edit out) catch refusal {
      expect refusal.reason == :encoding and out == draft.new_lines([text])
      return
    }
  }

  panic("the text was accepted")
}

// ## A whole connection, for src/main.tests

// A random font and text as commands, with the replies that they should get, less the OKs.
pub fn random_conversation(edit rng: Rng) -> (List<u8>, Text) {
  draft = random_draft(edit rng)
  passages = random_passages(edit rng, draft)
  var request = draft.source().into_bytes(), expected = ""
  for at, passage in passages {
    for chunk in passage.bytes.chunks(1 + rng.below(8)) {
      request.append(concat(["TEXT {chunk.size}\n", chunk]))
      if rng.below(4) == 0 { request.extend("KERN a b\n") }  // A mistake mustn't break a join.
    }

    max_pairs = rng.below(30)
    request.extend("FLUSH {max_pairs}\n")
    so_far = passages[..=at]
    expected.add(draft.new_lines(so_far) + draft.report(draft.shapes(so_far), max_pairs))
  }

  (request, expected)
}
