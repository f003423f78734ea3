// Rules that replace a sequence of letters with a joined form. Text is read from the left, and the
// longest rule that matches wins.
import ./font { GlyphId, RuleId }

pub data Join { glyph: GlyphId, rule: RuleId }

// The characters that make up one shape.
pub data Cluster { first: Char, size: Int, join: Join? }

pub type Joins {
  pub readonly rules: Map<List<Char>, Join> = Map(),
  prefixes: Set<List<Char>> = Set(),  // every sequence that more letters could make into a rule's
}

pub fn Joins.new() -> Joins { Joins {} }

pub fn Joins.add(edit self, letters: [Char], join: Join) {
  for size in 1..letters.size { @prefixes.add(letters[..size]) }
  @rules[letters] = join
}

// Splits text into clusters, and returns them with the number of characters that they cover. Unless
// the text is final, this stops at a cluster that more text could change.
pub fn Joins.split(self, text: [Char], is_final: Bool) -> (List<Cluster>, Int) {
  var clusters = List<Cluster>(), at = 0
  while at < text.size {
    cluster = @first_cluster(text[at..], is_final) else break
    clusters.push(cluster)
    at += cluster.size
  }

  (clusters, at)
}

fn Joins.first_cluster(self, text: [Char], is_final: Bool) -> Cluster? {
  var longest = Cluster { first: text[0], size: 1, join: none }
  for size in 1..text.size + 1 {
    letters = text[..size]
    if @rules.get(letters) is some(join) { longest = Cluster { first: text[0], size, join } }
    if not @prefixes.has(letters) { return longest }
  }

  if is_final { longest } else { none }
}

// Finds the clusters in a text that arrives in chunks.
pub type Joiner {
  pub readonly held: List<Char> = [],  // the end of the text, if a joined form may begin there
}

pub fn Joiner.new() -> Joiner { Joiner {} }

pub fn Joiner.feed(edit self, joins: Joins, chunk: [Char]) -> List<Cluster> {
  text = @held + chunk
  (clusters, covered) = joins.split(text, is_final: false)
  @held = copy text[covered..]
  clusters
}

pub fn Joiner.flush(edit self, joins: Joins) -> List<Cluster> {
  (clusters, _) = joins.split(@held, is_final: true)
  @held.clear()
  clusters
}
