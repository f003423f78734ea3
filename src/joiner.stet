// Finds the clusters in a text that arrives in chunks. A letter here is any character that isn't
// ignored. Joins only see the letters, and each cluster then takes in the ignored characters that
// came before any of its own.
import ./font { Font }
import ./joins { Cluster, MoreText }

pub type Joiner {
  pub readonly held: List<Char> = [],  // the last letters, if a joined form may begin there
  sizes: List<Int> = [],               // of each held letter, with the ignored characters before it
  ignored_run: Cluster? = none,        // the ignored characters since the last letter

  // A passage is the text between two flushes.
  pub readonly passages: ProofOnly<List<List<Char>>> = proof_only([]),
  pub readonly unflushed: ProofOnly<List<Char>> = proof_only([]),
  pub readonly clusters: ProofOnly<List<Cluster>> = proof_only([]),  // all that it has returned
}

pub fn Joiner.new() -> Joiner { Joiner {} }

pub fn Joiner.feed(edit self, draft: Font, chunk: [Char]) -> List<Cluster> {
  claim if (old self).is_for(draft) { @is_for(draft) }
  claim @passages == old @passages and @unflushed == old @unflushed + chunk
  claim @clusters == old @clusters + result
  claim result.sum(cluster => cluster.size) + @held.size == old @held.size + chunk.size

  // Whatever text comes later, these are the clusters that the whole text begins with.
  claim every rest: MoreText {
    draft.joins.clusters_of(old @held + chunk + rest.text)
      == result + draft.joins.clusters_of(@held + rest.text)
  }

  spec before = self
  @hold(draft, chunk)
  clusters = @release(draft, is_final: false)
  @unflushed = proof_only(@unflushed + chunk)
  @clusters = proof_only(@clusters + clusters)
  prove every rest: MoreText {
    if before.is_for(draft) { @leads_to(draft, rest) }
  } by {
    prove if before.is_for(draft) { before.leads_to(draft, MoreText { text: chunk + rest.text }) }
  }

  clusters
}

pub fn Joiner.flush(edit self, draft: Font) -> List<Cluster> {
  claim result == draft.joins.clusters_of(old @held) and @held.is_empty()
  claim if (old self).is_for(draft) {
    @is_for(draft) and @clusters == clusters_of_all(draft, @passages)
  }

  claim @passages == old @passages + [old @unflushed] and @unflushed.is_empty()
  claim @clusters == old @clusters + result

  prove if @is_for(draft) { @leads_to(draft, MoreText { text: [] }) }
  var clusters = @release(draft, is_final: true)

  // Every character needs a shape, and there may never be another letter to take these in.
  if @ignored_run.take() is some(run) { clusters.push(run) }
  @passages = proof_only(@passages + [@unflushed])
  @unflushed = proof_only([])
  @clusters = proof_only(@clusters + clusters)
  clusters
}

// Ignored characters are only counted, so a run of them can be any length.
fn Joiner.hold(edit self, draft: Font, chunk: [Char]) {
  // A font that ignores nothing shouldn't pay for the sizes.
  if draft.ignored.is_empty() { return @held.extend(chunk) }

  for character in chunk {
    size = (@ignored_run?.size else 0) + 1
    if draft.ignored.has(character) {
      @ignored_run = Cluster { first: @ignored_run?.first else character, size, join: none }
    } else {
      @held.push(character)
      @sizes.push(size)
      @ignored_run = none
    }
  }
}

fn Joiner.release(edit self, draft: Font, is_final: Bool) -> List<Cluster> {
  (clusters, count) = draft.joins.split(@held, is_final)
  @held.remove_range(0, count)
  if draft.ignored.is_empty() { return clusters }

  widened = with_sizes(clusters, @sizes)
  @sizes.remove_range(0, count)
  widened
}

// Turns each cluster's count of letters into the sum of their sizes.
fn with_sizes(take clusters: List<Cluster>, sizes: [Int]) -> List<Cluster> {
  var at = 0
  for edit cluster in clusters {
    end = at + cluster.size
    cluster.size = sizes[at..end].sum()
    at = end
  }

  clusters
}

// ## What the claims compare with

pub spec fn whole_text(passages: [List<Char>]) -> [Char] { passages.flat_map(passage => passage) }

// No joined form spans a flush.
pub spec fn clusters_of_all(draft: Font, passages: [List<Char>]) -> [Cluster] {
  passages.flat_map(passage => draft.joins.clusters_of(passage))
}

// Whether the clusters so far are right for these rules, whatever text comes next.
pub spec fn Joiner.is_for(self, draft: Font) -> Bool {
  every rest: MoreText { @leads_to(draft, rest) }
}

spec fn Joiner.leads_to(self, draft: Font, rest: MoreText) -> Bool {
  clusters_of_all(draft, @passages) + draft.joins.clusters_of(@unflushed + rest.text)
    == @clusters + draft.joins.clusters_of(@held + rest.text)
}

// Whether each cluster fits the characters at its place, and together they cover the text.
pub spec fn divides(draft: Font, text: [Char], clusters: [Cluster]) -> Bool {
  clusters.sum(cluster => cluster.size) == text.size and every i in 0..clusters.size {
    draft.joins.fits(text, clusters[..i].sum(cluster => cluster.size), clusters[i])
  }
}

pub proof fn divides_passages(draft: Font, passages: [List<Char>]) {
  claim divides(draft, whole_text(passages), clusters_of_all(draft, passages))
  decreases passages.size

  if passages.last() is some(last) {
    earlier = passages[..passages.size - 1]
    divides_passages(draft, earlier)
    divides_passage(draft, last)
    divides_both(
      draft,
      whole_text(earlier),
      clusters_of_all(draft, earlier),
      last,
      draft.joins.clusters_of(last),
    )
  }
}

proof fn divides_passage(draft: Font, text: [Char]) {
  claim divides(draft, text, draft.joins.clusters_of(text))
  decreases text.size

  if not text.is_empty() {
    first = draft.joins.longest(text, text.size)
    rest = text[first.size..]
    divides_passage(draft, rest)
    divides_both(draft, text[..first.size], [first], rest, draft.joins.clusters_of(rest))
  }
}

proof fn divides_both(
  draft: Font,
  head: [Char],
  first: [Cluster],
  tail: [Char],
  second: [Cluster],
) {
  require divides(draft, head, first) and divides(draft, tail, second)
  claim divides(draft, head + tail, first + second)
}
