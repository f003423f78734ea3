// Terms and proofs for the clusters that a text should have, with its ignored characters. A passage
// is the text between two flushes. The terms in src/joins.stet are for its letters alone.
import ./font { Font }
import ./joins { Cluster, Content }
import ./letters { ends_in_letter, letters_of, span, span_cuts }

// The clusters of a whole passage. Every character is in exactly one.
pub spec fn clusters_of_passage(draft: Font, text: [Char]) -> [Cluster] {
  claim total_size(result) == text.size
  decreases text.size

  if text.is_empty() { return [] }
  cluster = opening_cluster(draft, text)
  [cluster] + clusters_of_passage(draft, text[cluster.size..])
}

pub spec fn opening_cluster(draft: Font, text: [Char]) -> Cluster {
  require not text.is_empty()
  claim 1 <= result.size <= text.size

  letters = letters_of(draft, text)
  content: Content = if draft.ignored.has(text[0]) { :ignored } else { :letter(text[0]) }
  single = Cluster { content, size: 1 }
  joined = if letters.is_empty() { single } else { draft.joins.longest(letters, letters.size) }
  size = if letters.is_empty() { text.size } else { span(draft, text, joined.size) }
  if size > Int.max_value() { return single }  // No session gets that far.
  Cluster { ..joined, size }
}

pub spec fn whole_text(passages: [List<Char>]) -> [Char] { passages.flat_map(passage => passage) }

// No cluster spans a flush.
pub spec fn clusters_of_all(draft: Font, passages: [List<Char>]) -> [Cluster] {
  passages.flat_map(passage => clusters_of_passage(draft, passage))
}

pub spec fn total_size(clusters: [Cluster]) -> Int { clusters.sum(cluster => cluster.size) }

pub spec fn differ_only_in_size(one: [Cluster], other: [Cluster]) -> Bool {
  one.size == other.size and every i, cluster in one { cluster.content == other[i].content }
}

// Whether each cluster is made of the characters at its place, and together they cover the text.
pub spec fn divides(draft: Font, text: [Char], clusters: [Cluster]) -> Bool {
  total_size(clusters) == text.size and every i in 0..clusters.size {
    is_cluster_at(draft, text, total_size(clusters[..i]), clusters[i])
  }
}

spec fn is_cluster_at(draft: Font, text: [Char], start: Int, cluster: Cluster) -> Bool {
  end = start + cluster.size
  0 <= start < end <= text.size and is_made_of(draft, text[start..end], cluster)
}

spec fn is_made_of(draft: Font, own: [Char], cluster: Cluster) -> Bool {
  letters = letters_of(draft, own)
  match cluster.content {
    :letter(letter) => ends_in_letter(draft, own) and letters == [letter]
    :joined(join) => ends_in_letter(draft, own) and draft.joins.rules.get(letters) == join
    :ignored => letters.is_empty()
  }
}

pub proof fn divides_passages(draft: Font, passages: [List<Char>]) {
  claim divides(draft, whole_text(passages), clusters_of_all(draft, passages))
  decreases passages.size

  if passages.last() is some(last) {
    earlier = passages[..passages.size - 1]
    divides_passages(draft, earlier)
    divides_passage(draft, last)
    divides_both(
      draft,
      whole_text(earlier),
      clusters_of_all(draft, earlier),
      last,
      clusters_of_passage(draft, last),
    )
  }
}

proof fn divides_passage(draft: Font, text: [Char]) {
  claim divides(draft, text, clusters_of_passage(draft, text))
  decreases text.size

  if not text.is_empty() {
    first = opening_cluster(draft, text)
    rest = text[first.size..]
    letters = letters_of(draft, text)
    if not letters.is_empty() {
      span_cuts(draft, text, draft.joins.longest(letters, letters.size).size)
    }

    divides_passage(draft, rest)
    divides_both(draft, text[..first.size], [first], rest, clusters_of_passage(draft, rest))
  }
}

proof fn divides_both(
  draft: Font,
  head: [Char],
  first: [Cluster],
  tail: [Char],
  second: [Cluster],
) {
  require divides(draft, head, first) and divides(draft, tail, second)
  claim divides(draft, head + tail, first + second)
}
