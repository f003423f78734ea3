// Finds the clusters in a text that arrives in chunks. A letter here is any character that isn't
// ignored. Joins only see the letters, and each cluster then takes in the ignored characters that
// came before any of its own.
import ./font { Font }
import ./joins { Cluster, MoreText }
import ./letters { ends_in_letter, letters_of, span, span_cuts, span_of_both }

pub type Joiner {
  held: List<Char> = [],         // the last letters, if a joined form may begin there
  sizes: List<Int> = [],         // of each held letter, with the ignored characters before it
  ignored_run: Cluster? = none,  // the ignored characters since the last letter

  // A passage is the text between two flushes.
  pub readonly passages: ProofOnly<List<List<Char>>> = proof_only([]),
  pub readonly unflushed: ProofOnly<List<Char>> = proof_only([]),
  pub readonly waiting: ProofOnly<List<Char>> = proof_only([]),      // what's in no cluster yet
  pub readonly clusters: ProofOnly<List<Cluster>> = proof_only([]),  // all that it has returned
}

pub fn Joiner.new() -> Joiner { Joiner {} }

pub fn Joiner.feed(edit self, draft: Font, chunk: [Char]) -> List<Cluster> {
  proved require @is_for(draft)
  claim @is_for(draft)
  claim @passages == old @passages and @unflushed == old @unflushed + chunk
  claim @clusters == old @clusters + result
  claim total_size(result) + @waiting.size == (old @waiting).size + chunk.size

  // Whatever text comes later, these are the clusters that the whole text begins with.
  claim every rest: MoreText {
    clusters_of(draft, old @waiting + chunk + rest.text)
      == result + clusters_of(draft, @waiting + rest.text)
  }

  spec before = self
  @hold(draft, chunk)
  clusters = @release(draft, is_final: false)
  @unflushed = proof_only(@unflushed + chunk)
  @clusters = proof_only(@clusters + clusters)
  prove every rest: MoreText { @leads_to(draft, rest) } by {
    prove before.leads_to(draft, MoreText { text: chunk + rest.text })
  }

  clusters
}

pub fn Joiner.flush(edit self, draft: Font) -> List<Cluster> {
  proved require @is_for(draft)
  claim result == clusters_of(draft, old @waiting) and @waiting.is_empty()
  claim @is_for(draft) and @clusters == clusters_of_all(draft, @passages)
  claim @passages == old @passages + [old @unflushed] and @unflushed.is_empty()
  claim @clusters == old @clusters + result

  prove @leads_to(draft, MoreText { text: [] })
  var clusters = @release(draft, is_final: true)

  // Every character needs a shape, and there may never be another letter to take these in.
  if @ignored_run.take() is some(run) { clusters.push(run) }
  @waiting = proof_only([])
  @passages = proof_only(@passages + [@unflushed])
  @unflushed = proof_only([])
  @clusters = proof_only(@clusters + clusters)
  clusters
}

fn Joiner.hold(edit self, draft: Font, chunk: [Char]) {
  proved require @holds_waiting(draft)
  claim @holds_waiting(draft) and @waiting == old @waiting + chunk

  // A font that ignores nothing shouldn't pay for the sizes.
  if draft.ignored.is_empty() {
    @waiting = proof_only(@waiting + chunk)
    return @held.extend(chunk)
  }

  // Ignored characters are only counted, so a run of them can be any length.
  for at, character in chunk {
    invariant @holds_waiting(draft) and @waiting == old @waiting + chunk[..at]

    size = (@ignored_run?.size else 0) + 1
    proof next_sizes(draft, @waiting, @sizes, character, size)
    @waiting = proof_only(@waiting + [character])
    if draft.ignored.has(character) {
      @ignored_run = Cluster { first: @ignored_run?.first else character, size, join: none }
    } else {
      @held.push(character)
      @sizes.push(size)
      @ignored_run = none
    }
  }
}

fn Joiner.release(edit self, draft: Font, is_final: Bool) -> List<Cluster> {
  proved require @holds_waiting(draft)
  claim @holds_waiting(draft) and (@held.is_empty() or not is_final)
  claim total_size(result) + @waiting.size == (old @waiting).size
  claim every rest: MoreText {
    if rest.may_follow(is_final) {
      clusters_of(draft, old @waiting + rest.text)
        == result + clusters_of(draft, @waiting + rest.text)
    }
  }

  spec text = @waiting
  (joined, count) = draft.joins.split(@held, is_final)
  spec bare = joined
  var clusters = joined
  @held.remove_range(0, count)
  if not draft.ignored.is_empty() {
    proof later_sizes(draft, text, @sizes, count)
    resize(edit clusters, @sizes)
    @sizes.remove_range(0, count)
  }

  @waiting = proof_only(text[span(draft, text, count)..])
  proof span_cuts(draft, text, count)
  proof widened_are_certain(draft, text, bare, clusters, is_final)
  clusters
}

// Turns each cluster's count of letters into the sum of their sizes.
fn resize(edit clusters: List<Cluster>, sizes: [Int]) {
  spec bare = old clusters
  claim differ_only_in_size(bare, clusters)
  claim every n in 0..=bare.size {
    0 <= total_size(bare[..n]) <= sizes.size
      and total_size(clusters[..n]) == sizes[..total_size(bare[..n])].sum()
  }

  var start = 0
  for at in 0..clusters.size {
    invariant start == total_size(bare[..at])
    invariant every n in 0..=at {
      0 <= total_size(bare[..n]) <= sizes.size
        and total_size(clusters[..n]) == sizes[..total_size(bare[..n])].sum()
    }

    end = start + clusters[at].size
    clusters[at].size = sizes[start..end].sum()
    start = end
  }
}

// ## What the claims compare with

// The clusters of a whole passage. Every character is in exactly one.
pub spec fn clusters_of(draft: Font, text: [Char]) -> [Cluster] {
  claim total_size(result) == text.size
  decreases text.size

  if text.is_empty() { return [] }
  cluster = first_cluster(draft, text)
  [cluster] + clusters_of(draft, text[cluster.size..])
}

pub spec fn first_cluster(draft: Font, text: [Char]) -> Cluster {
  require not text.is_empty()
  claim 1 <= result.size <= text.size

  letters = letters_of(draft, text)
  single = Cluster { first: text[0], size: 1, join: none }
  joined = if letters.is_empty() { single } else { draft.joins.longest(letters, letters.size) }
  size = if letters.is_empty() { text.size } else { span(draft, text, joined.size) }
  if size > Int.max_value() { return single }  // No session gets that far.
  Cluster { ..joined, size }
}

pub spec fn whole_text(passages: [List<Char>]) -> [Char] { passages.flat_map(passage => passage) }

// No cluster spans a flush.
pub spec fn clusters_of_all(draft: Font, passages: [List<Char>]) -> [Cluster] {
  passages.flat_map(passage => clusters_of(draft, passage))
}

spec fn total_size(clusters: [Cluster]) -> Int { clusters.sum(cluster => cluster.size) }

// Whether the clusters so far are right for this font, whatever text comes next.
pub spec fn Joiner.is_for(self, draft: Font) -> Bool {
  @holds_waiting(draft) and every rest: MoreText { @leads_to(draft, rest) }
}

spec fn Joiner.leads_to(self, draft: Font, rest: MoreText) -> Bool {
  clusters_of_all(draft, @passages) + clusters_of(draft, @unflushed + rest.text)
    == @clusters + clusters_of(draft, @waiting + rest.text)
}

// Whether the held letters, their sizes and the ignored run stand for the text that's waiting.
spec fn Joiner.holds_waiting(self, draft: Font) -> Bool {
  if draft.ignored.is_empty() {
    return @held == @waiting and @sizes.is_empty() and @ignored_run is none
  }

  @held == letters_of(draft, @waiting)
    and are_sizes_of(draft, @waiting, @sizes)
    and @sizes.sum() + (@ignored_run?.size else 0) == @waiting.size
    and if @ignored_run is some(run) {
      @waiting.get(@sizes.sum()) == run.first and run.join is none
    }
}

spec fn are_sizes_of(draft: Font, text: [Char], sizes: [Int]) -> Bool {
  sizes.size == letters_of(draft, text).size
    and every n in 0..=sizes.size { sizes[..n].sum() == span(draft, text, n) }
}

proof fn next_sizes(draft: Font, text: [Char], sizes: [Int], next: Char, size: Int) {
  require are_sizes_of(draft, text, sizes) and sizes.sum() + size == text.size + 1

  spec after = if draft.ignored.has(next) { sizes } else { sizes + [size] }
  claim are_sizes_of(draft, text + [next], after)

  prove every n in 0..=after.size { after[..n].sum() == span(draft, text + [next], n) } by {
    span_of_both(draft, text, [next], n)
  }
}

proof fn later_sizes(draft: Font, text: [Char], sizes: [Int], count: Int) {
  require are_sizes_of(draft, text, sizes) and 0 <= count <= sizes.size

  spec end = span(draft, text, count)
  claim are_sizes_of(draft, text[end..], sizes[count..])
  claim end <= sizes.sum() and sizes[count..].sum() == sizes.sum() - end

  span_cuts(draft, text, count)
  prove every n in 0..=sizes.size - count {
    sizes[count..][..n].sum() == span(draft, text[end..], n)
  } by {
    span_of_both(draft, text[..end], text[end..], count + n)
  }
}

pub spec fn differ_only_in_size(one: [Cluster], other: [Cluster]) -> Bool {
  one.size == other.size and every i, cluster in one {
    cluster.first == other[i].first and cluster.join == other[i].join
  }
}

// Whether each cluster is the bare one, widened to end just after its last letter in the text.
spec fn widens(draft: Font, text: [Char], bare: [Cluster], clusters: [Cluster]) -> Bool {
  differ_only_in_size(bare, clusters) and every n in 0..=bare.size {
    total_size(clusters[..n]) == span(draft, text, total_size(bare[..n]))
  }
}

// If no later text can change the clusters of the letters, it can't change the widened ones.
proof fn widened_are_certain(
  draft: Font,
  text: [Char],
  bare: [Cluster],
  clusters: [Cluster],
  is_final: Bool,
) {
  require widens(draft, text, bare, clusters) and total_size(bare) <= letters_of(draft, text).size
  require every rest: MoreText {
    if rest.may_follow(is_final) {
      bare.is_prefix_of(draft.joins.clusters_of(letters_of(draft, text) + rest.text))
    }
  }

  spec end = span(draft, text, total_size(bare))
  claim total_size(clusters) == end
  claim every rest: MoreText {
    if rest.may_follow(is_final) {
      clusters_of(draft, text + rest.text) == clusters + clusters_of(draft, text[end..] + rest.text)
    }
  } by {
    more = MoreText { text: letters_of(draft, rest.text) }
    prove more.may_follow(is_final)
    prove every n in 0..=total_size(bare) {
      span(draft, text + rest.text, n) == span(draft, text, n)
    } by {
      span_of_both(draft, text, rest.text, n)
    }

    widened_come_first(draft, text + rest.text, bare, clusters)
  }
}

proof fn widened_come_first(draft: Font, text: [Char], bare: [Cluster], clusters: [Cluster]) {
  require bare.is_prefix_of(draft.joins.clusters_of(letters_of(draft, text)))
  require widens(draft, text, bare, clusters)

  spec letters = letters_of(draft, text)
  claim 0 <= total_size(bare) <= letters.size and 0 <= total_size(clusters) <= text.size
  claim draft.joins.clusters_of(letters)
    == bare + draft.joins.clusters_of(letters[total_size(bare)..])
  claim clusters_of(draft, text) == clusters + clusters_of(draft, text[total_size(clusters)..])

  decreases bare.size

  if not bare.is_empty() {
    last = bare.size - 1
    widened_come_first(draft, text, bare[..last], clusters[..last])
    count = total_size(bare[..last])
    start = total_size(clusters[..last])
    prove start == span(draft, text, count)
    span_cuts(draft, text, count)
    prove count < letters.size
    prove bare[last] == draft.joins.longest(letters[count..], letters.size - count)
    span_of_both(draft, text[..start], text[start..], total_size(bare))
    prove total_size(clusters[..last + 1]) == span(draft, text, total_size(bare[..last + 1]))
    prove clusters[last].size == span(draft, text[start..], bare[last].size)
    prove clusters[last] == first_cluster(draft, text[start..])
  }
}

// Whether each cluster fits the characters at its place, and together they cover the text.
pub spec fn divides(draft: Font, text: [Char], clusters: [Cluster]) -> Bool {
  total_size(clusters) == text.size
    and every i in 0..clusters.size { fits(draft, text, total_size(clusters[..i]), clusters[i]) }
}

spec fn fits(draft: Font, text: [Char], start: Int, cluster: Cluster) -> Bool {
  end = start + cluster.size
  0 <= start < end <= text.size and is_made_of(draft, text[start..end], cluster)
}

spec fn is_made_of(draft: Font, own: [Char], cluster: Cluster) -> Bool {
  letters = letters_of(draft, own)
  if letters.is_empty() {
    return draft.ignored.has(cluster.first) and cluster.join is none
  }

  ends_in_letter(draft, own)
    and cluster.first == letters[0]
    and if cluster.join is none {
      letters.size == 1
    } else {
      draft.joins.rules.get(letters) == cluster.join
    }
}

pub proof fn divides_passages(draft: Font, passages: [List<Char>]) {
  claim divides(draft, whole_text(passages), clusters_of_all(draft, passages))
  decreases passages.size

  if passages.last() is some(last) {
    earlier = passages[..passages.size - 1]
    divides_passages(draft, earlier)
    divides_passage(draft, last)
    divides_both(
      draft,
      whole_text(earlier),
      clusters_of_all(draft, earlier),
      last,
      clusters_of(draft, last),
    )
  }
}

proof fn divides_passage(draft: Font, text: [Char]) {
  claim divides(draft, text, clusters_of(draft, text))
  decreases text.size

  if not text.is_empty() {
    first = first_cluster(draft, text)
    rest = text[first.size..]
    letters = letters_of(draft, text)
    if not letters.is_empty() {
      span_cuts(draft, text, draft.joins.longest(letters, letters.size).size)
    }

    divides_passage(draft, rest)
    divides_both(draft, text[..first.size], [first], rest, clusters_of(draft, rest))
  }
}

proof fn divides_both(
  draft: Font,
  head: [Char],
  first: [Cluster],
  tail: [Char],
  second: [Cluster],
) {
  require divides(draft, head, first) and divides(draft, tail, second)
  claim divides(draft, head + tail, first + second)
}
