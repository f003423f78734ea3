// Rules that replace a sequence of letters with a joined form. Text is read from the left, and the
// longest rule that matches wins.
import ./font { GlyphId, RuleId }

pub data Join { glyph: GlyphId, rule: RuleId }

// The characters that make up one shape.
pub data Cluster { first: Char, size: Int, join: Join? } where size >= 1

pub type Joins {
  pub readonly rules: Map<List<Char>, Join> = Map(),
  prefixes: Set<List<Char>> = Set(),  // every sequence that more letters could make into a rule's
}
  claim every letters, _ in @rules {
    every size in 1..letters.size { @prefixes.has(letters[..size]) }
  }

pub fn Joins.new() -> Joins { Joins {} }

pub fn Joins.add(edit self, letters: [Char], join: Join) {
  claim @rules.get(letters) == join
  claim every other: List<Char> {
    other == letters or @rules.get(other) == (old @rules).get(other)
  }

  for size in 1..letters.size { @prefixes.add(letters[..size]) }
  @rules[letters] = join
}

// Splits text into clusters, and returns them with the number of characters that they cover. Unless
// the text is final, this stops at a cluster that more text could change.
pub fn Joins.split(self, text: [Char], is_final: Bool) -> (List<Cluster>, Int) {
  claim 0 <= result.1 <= text.size and (result.1 == text.size or not is_final)
  claim result.0.sum(cluster => cluster.size) == result.1
  claim every rest: MoreText {
    if rest.may_follow(is_final) {
      @clusters_of(text + rest.text) == result.0 + @clusters_of(text[result.1..] + rest.text)
    }
  }

  var clusters = List<Cluster>(), at = 0
  while at < text.size {
    cluster = @first_cluster(text[at..], is_final) else break
    clusters.push(cluster)
    at += cluster.size
  }

  (clusters, at)
}

fn Joins.first_cluster(self, text: [Char], is_final: Bool) -> Cluster? {
  claim if is_final { result is not none }
  claim if result is some(cluster) {
    1 <= cluster.size <= text.size and every rest: MoreText {
      if rest.may_follow(is_final) {
        cluster == @longest(text + rest.text, text.size + rest.text.size)
      }
    }
  }

  var longest = Cluster { first: text[0], size: 1, join: none }
  for size in 1..text.size + 1 {
    invariant longest == @longest(text, size - 1)

    letters = text[..size]
    if @rules.get(letters) is some(join) { longest = Cluster { first: text[0], size, join } }
    if not @prefixes.has(letters) {
      prove every rest: MoreText {
        if rest.may_follow(is_final) {
          longest == @longest(text + rest.text, text.size + rest.text.size)
        }
      } by {
        @dead_end(text, size, rest.text, text.size + rest.text.size)
      }

      return longest
    }
  }

  if is_final { longest } else { none }
}

// Finds the clusters in a text that arrives in chunks.
pub type Joiner {
  pub readonly held: List<Char> = [],  // the end of the text, if a joined form may begin there

  // A passage is the text between two flushes.
  pub readonly passages: ProofOnly<List<List<Char>>> = proof_only([]),
  pub readonly unflushed: ProofOnly<List<Char>> = proof_only([]),
  pub readonly clusters: ProofOnly<List<Cluster>> = proof_only([]),  // all that it has returned
}

pub fn Joiner.new() -> Joiner { Joiner {} }

pub fn Joiner.feed(edit self, joins: Joins, chunk: [Char]) -> List<Cluster> {
  claim if (old self).is_for(joins) { @is_for(joins) }
  claim @passages == old @passages and @unflushed == old @unflushed + chunk
  claim @clusters == old @clusters + result
  claim result.sum(cluster => cluster.size) + @held.size == old @held.size + chunk.size

  // Whatever text comes later, these are the clusters that the whole text begins with.
  claim every rest: MoreText {
    joins.clusters_of(old @held + chunk + rest.text)
      == result + joins.clusters_of(@held + rest.text)
  }

  text = @held + chunk
  (clusters, covered) = joins.split(text, is_final: false)
  spec before = self
  @held = copy text[covered..]
  @unflushed = proof_only(@unflushed + chunk)
  @clusters = proof_only(@clusters + clusters)
  prove every rest: MoreText {
    if before.is_for(joins) { @leads_to(joins, rest) }
  } by {
    prove if before.is_for(joins) { before.leads_to(joins, MoreText { text: chunk + rest.text }) }
  }

  clusters
}

pub fn Joiner.flush(edit self, joins: Joins) -> List<Cluster> {
  claim result == joins.clusters_of(old @held) and @held.is_empty()
  claim if (old self).is_for(joins) {
    @is_for(joins) and @clusters == joins.clusters_of_all(@passages)
  }

  claim @passages == old @passages + [old @unflushed] and @unflushed.is_empty()
  claim @clusters == old @clusters + result

  (clusters, _) = joins.split(@held, is_final: true)
  prove if @is_for(joins) { @leads_to(joins, MoreText { text: [] }) }
  @held.clear()
  @passages = proof_only(@passages + [@unflushed])
  @unflushed = proof_only([])
  @clusters = proof_only(@clusters + clusters)
  clusters
}

// ## What the claims compare with

// The clusters of a whole text. Every character is in exactly one.
pub spec fn Joins.clusters_of(self, text: [Char]) -> [Cluster] {
  claim every cluster in result { cluster.size >= 1 }
  claim result.sum(cluster => cluster.size) == text.size
  decreases text.size

  if text.is_empty() { return [] }
  cluster = @longest(text, text.size)
  [cluster] + @clusters_of(text[cluster.size..])
}

pub spec fn whole_text(passages: [List<Char>]) -> [Char] { passages.flat_map(passage => passage) }

// No joined form spans a flush.
pub spec fn Joins.clusters_of_all(self, passages: [List<Char>]) -> [Cluster] {
  passages.flat_map(passage => @clusters_of(passage))
}

// Whether the clusters so far are right for these rules, whatever text comes next.
pub spec fn Joiner.is_for(self, joins: Joins) -> Bool {
  every rest: MoreText { @leads_to(joins, rest) }
}

spec fn Joiner.leads_to(self, joins: Joins, rest: MoreText) -> Bool {
  joins.clusters_of_all(@passages) + joins.clusters_of(@unflushed + rest.text)
    == @clusters + joins.clusters_of(@held + rest.text)
}

// The longest joined form of up to `limit` letters that the text begins with, or else one letter.
spec fn Joins.longest(self, text: [Char], limit: Int) -> Cluster {
  require not text.is_empty() and limit <= text.size
  claim 1 <= result.size <= max(limit, 1) and @fits(text, 0, result)
  decreases limit

  if limit <= 0 { return Cluster { first: text[0], size: 1, join: none } }
  if limit > Size.max_items() { return @longest(text, limit - 1) }  // No rule can be that long.
  join = @rules.get(text[..limit]) else return @longest(text, limit - 1)
  Cluster { first: text[0], size: limit, join }
}

// Text that may come later. Unlike a list in the code, it can be any length.
spec data MoreText { text: List<Char> }

spec fn MoreText.may_follow(self, is_final: Bool) -> Bool { not is_final or @text.is_empty() }

// After letters that no rule goes on from, nothing more can change the longest joined form.
proof fn Joins.dead_end(self, text: [Char], size: Int, rest: [Char], limit: Int) {
  require 1 <= size <= text.size and not @prefixes.has(text[..size])
  require 0 <= limit <= text.size + rest.size
  claim @longest(text + rest, limit) == @longest(text, min(limit, size))
  decreases limit

  if limit > 0 {
    @dead_end(text, size, rest, limit - 1)
    prove if limit > size { (text + rest)[..limit][..size] == text[..size] }
    prove if limit <= size { (text + rest)[..limit] == text[..limit] }
  }
}

// Whether each cluster fits the characters at its place, and together they cover the text.
pub spec fn Joins.divides(self, text: [Char], clusters: [Cluster]) -> Bool {
  clusters.sum(cluster => cluster.size) == text.size and every i in 0..clusters.size {
    @fits(text, clusters[..i].sum(cluster => cluster.size), clusters[i])
  }
}

spec fn Joins.fits(self, text: [Char], start: Int, cluster: Cluster) -> Bool {
  end = start + cluster.size
  0 <= start < end <= text.size
    and cluster.first == text[start]
    and if cluster.join is none {
      cluster.size == 1
    } else {
      @rules.get(text[start..end]) == cluster.join
    }
}

pub proof fn Joins.divides_passages(self, passages: [List<Char>]) {
  claim @divides(whole_text(passages), @clusters_of_all(passages))
  decreases passages.size

  if passages.last() is some(last) {
    earlier = passages[..passages.size - 1]
    @divides_passages(earlier)
    @divides_passage(last)
    @divides_both(whole_text(earlier), @clusters_of_all(earlier), last, @clusters_of(last))
  }
}

proof fn Joins.divides_passage(self, text: [Char]) {
  claim @divides(text, @clusters_of(text))
  decreases text.size

  if not text.is_empty() {
    first = @longest(text, text.size)
    rest = text[first.size..]
    @divides_passage(rest)
    @divides_both(text[..first.size], [first], rest, @clusters_of(rest))
  }
}

proof fn Joins.divides_both(self, head: [Char], first: [Cluster], tail: [Char], second: [Cluster]) {
  require @divides(head, first) and @divides(tail, second)
  claim @divides(head + tail, first + second)
}
