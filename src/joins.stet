// Rules that replace a sequence of letters with a joined form. Text is read from the left, and the
// longest rule that matches wins.
import ./font { GlyphId, RuleId }

pub data Join { glyph: GlyphId, rule: RuleId }

// The characters that make up one shape. Its size counts any ignored ones among them.
pub data Cluster { content: Content, size: Int } where size >= 1

pub type Content =
  | letter(Char)
  | joined(Join)
  | ignored  // A flush found these ignored characters with no letter after them.

pub type Joins {
  pub readonly rules: Map<List<Char>, Join> = Map(),
  prefixes: Set<List<Char>> = Set(),  // every sequence that more letters could make into a rule's
}
  claim every letters, _ in @rules {
    every size in 1..letters.size { @prefixes.has(letters[..size]) }
  }

pub fn Joins.new() -> Joins { Joins {} }

pub fn Joins.add(edit self, letters: [Char], join: Join) {
  claim @rules.get(letters) == join
  claim every other: List<Char> {
    other == letters or @rules.get(other) == (old @rules).get(other)
  }

  for size in 1..letters.size { @prefixes.add(letters[..size]) }
  @rules[letters] = join
}

// Splits text into clusters, and returns them with the number of characters that they cover. Unless
// the text is final, this stops at a cluster that more text could change.
pub fn Joins.split(self, text: [Char], is_final: Bool) -> (List<Cluster>, Int) {
  claim 0 <= result.1 <= text.size and (result.1 == text.size or not is_final)
  claim result.0.sum(cluster => cluster.size) == result.1
  claim every rest: MoreText {
    if rest.may_follow(is_final) {
      @clusters_of(text + rest.text) == result.0 + @clusters_of(text[result.1..] + rest.text)
    }
  }

  var clusters = List<Cluster>(), at = 0
  while at < text.size {
    cluster = @first_cluster(text[at..], is_final) else break
    clusters.push(cluster)
    at += cluster.size
  }

  (clusters, at)
}

fn Joins.first_cluster(self, text: [Char], is_final: Bool) -> Cluster? {
  claim if is_final { result is not none }
  claim if result is some(cluster) {
    1 <= cluster.size <= text.size and every rest: MoreText {
      if rest.may_follow(is_final) {
        cluster == @longest(text + rest.text, text.size + rest.text.size)
      }
    }
  }

  var longest = Cluster { content: :letter(text[0]), size: 1 }
  for size in 1..text.size + 1 {
    invariant longest == @longest(text, size - 1)

    letters = text[..size]
    if @rules.get(letters) is some(join) { longest = Cluster { content: :joined(join), size } }
    if not @prefixes.has(letters) {
      prove every rest: MoreText {
        if rest.may_follow(is_final) {
          longest == @longest(text + rest.text, text.size + rest.text.size)
        }
      } by {
        @dead_end(text, size, rest.text, text.size + rest.text.size)
      }

      return longest
    }
  }

  if is_final { longest } else { none }
}

// ## What the claims compare with

// The clusters of a whole text. Every character is in exactly one.
pub spec fn Joins.clusters_of(self, text: [Char]) -> [Cluster] {
  claim every cluster in result { cluster.size >= 1 }
  claim result.sum(cluster => cluster.size) == text.size
  decreases text.size

  if text.is_empty() { return [] }
  cluster = @longest(text, text.size)
  [cluster] + @clusters_of(text[cluster.size..])
}

// The longest joined form of up to `limit` letters that the text begins with, or else one letter.
pub spec fn Joins.longest(self, text: [Char], limit: Int) -> Cluster {
  require not text.is_empty() and limit <= text.size
  claim 1 <= result.size <= max(limit, 1) and @fits(text, 0, result)
  decreases limit

  if limit <= 0 { return Cluster { content: :letter(text[0]), size: 1 } }
  if limit > Size.max_items() { return @longest(text, limit - 1) }  // No rule can be that long.
  join = @rules.get(text[..limit]) else return @longest(text, limit - 1)
  Cluster { content: :joined(join), size: limit }
}

spec fn Joins.fits(self, text: [Char], start: Int, cluster: Cluster) -> Bool {
  end = start + cluster.size
  0 <= start < end <= text.size and match cluster.content {
    :letter(letter) => cluster.size == 1 and letter == text[start]
    :joined(join) => @rules.get(text[start..end]) == join
    :ignored => false
  }
}

// Text that may come later. Unlike a list in the code, it can be any length.
pub spec data MoreText { text: List<Char> }

pub spec fn MoreText.may_follow(self, is_final: Bool) -> Bool { not is_final or @text.is_empty() }

// After letters that no rule goes on from, nothing more can change the longest joined form.
proof fn Joins.dead_end(self, text: [Char], size: Int, rest: [Char], limit: Int) {
  require 1 <= size <= text.size and not @prefixes.has(text[..size])
  require 0 <= limit <= text.size + rest.size
  claim @longest(text + rest, limit) == @longest(text, min(limit, size))
  decreases limit

  if limit > 0 {
    @dead_end(text, size, rest, limit - 1)
    prove if limit > size { (text + rest)[..limit][..size] == text[..size] }
    prove if limit <= size { (text + rest)[..limit] == text[..limit] }
  }
}
