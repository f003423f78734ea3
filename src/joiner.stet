// Finds the clusters in a text that arrives in chunks.
import ./joins { Cluster, Joins, MoreText }

pub type Joiner {
  pub readonly held: List<Char> = [],  // the end of the text, if a joined form may begin there

  // A passage is the text between two flushes.
  pub readonly passages: ProofOnly<List<List<Char>>> = proof_only([]),
  pub readonly unflushed: ProofOnly<List<Char>> = proof_only([]),
  pub readonly clusters: ProofOnly<List<Cluster>> = proof_only([]),  // all that it has returned
}

pub fn Joiner.new() -> Joiner { Joiner {} }

pub fn Joiner.feed(edit self, joins: Joins, chunk: [Char]) -> List<Cluster> {
  claim if (old self).is_for(joins) { @is_for(joins) }
  claim @passages == old @passages and @unflushed == old @unflushed + chunk
  claim @clusters == old @clusters + result
  claim result.sum(cluster => cluster.size) + @held.size == old @held.size + chunk.size

  // Whatever text comes later, these are the clusters that the whole text begins with.
  claim every rest: MoreText {
    joins.clusters_of(old @held + chunk + rest.text)
      == result + joins.clusters_of(@held + rest.text)
  }

  text = @held + chunk
  (clusters, covered) = joins.split(text, is_final: false)
  spec before = self
  @held = copy text[covered..]
  @unflushed = proof_only(@unflushed + chunk)
  @clusters = proof_only(@clusters + clusters)
  prove every rest: MoreText {
    if before.is_for(joins) { @leads_to(joins, rest) }
  } by {
    prove if before.is_for(joins) { before.leads_to(joins, MoreText { text: chunk + rest.text }) }
  }

  clusters
}

pub fn Joiner.flush(edit self, joins: Joins) -> List<Cluster> {
  claim result == joins.clusters_of(old @held) and @held.is_empty()
  claim if (old self).is_for(joins) {
    @is_for(joins) and @clusters == clusters_of_all(joins, @passages)
  }

  claim @passages == old @passages + [old @unflushed] and @unflushed.is_empty()
  claim @clusters == old @clusters + result

  (clusters, _) = joins.split(@held, is_final: true)
  prove if @is_for(joins) { @leads_to(joins, MoreText { text: [] }) }
  @held.clear()
  @passages = proof_only(@passages + [@unflushed])
  @unflushed = proof_only([])
  @clusters = proof_only(@clusters + clusters)
  clusters
}

// ## What the claims compare with

pub spec fn whole_text(passages: [List<Char>]) -> [Char] { passages.flat_map(passage => passage) }

// No joined form spans a flush.
pub spec fn clusters_of_all(joins: Joins, passages: [List<Char>]) -> [Cluster] {
  passages.flat_map(passage => joins.clusters_of(passage))
}

// Whether the clusters so far are right for these rules, whatever text comes next.
pub spec fn Joiner.is_for(self, joins: Joins) -> Bool {
  every rest: MoreText { @leads_to(joins, rest) }
}

spec fn Joiner.leads_to(self, joins: Joins, rest: MoreText) -> Bool {
  clusters_of_all(joins, @passages) + joins.clusters_of(@unflushed + rest.text)
    == @clusters + joins.clusters_of(@held + rest.text)
}

// Whether each cluster fits the characters at its place, and together they cover the text.
pub spec fn divides(joins: Joins, text: [Char], clusters: [Cluster]) -> Bool {
  clusters.sum(cluster => cluster.size) == text.size and every i in 0..clusters.size {
    joins.fits(text, clusters[..i].sum(cluster => cluster.size), clusters[i])
  }
}

pub proof fn divides_passages(joins: Joins, passages: [List<Char>]) {
  claim divides(joins, whole_text(passages), clusters_of_all(joins, passages))
  decreases passages.size

  if passages.last() is some(last) {
    earlier = passages[..passages.size - 1]
    divides_passages(joins, earlier)
    divides_passage(joins, last)
    divides_both(
      joins,
      whole_text(earlier),
      clusters_of_all(joins, earlier),
      last,
      joins.clusters_of(last),
    )
  }
}

proof fn divides_passage(joins: Joins, text: [Char]) {
  claim divides(joins, text, joins.clusters_of(text))
  decreases text.size

  if not text.is_empty() {
    first = joins.longest(text, text.size)
    rest = text[first.size..]
    divides_passage(joins, rest)
    divides_both(joins, text[..first.size], [first], rest, joins.clusters_of(rest))
  }
}

proof fn divides_both(
  joins: Joins,
  head: [Char],
  first: [Cluster],
  tail: [Char],
  second: [Cluster],
) {
  require divides(joins, head, first) and divides(joins, tail, second)
  claim divides(joins, head + tail, first + second)
}
