// Lemmas for src/joiner.stet. They show that it gets a passage's clusters by finding those of the
// letters alone, which are called bare here, and widening them to take in the ignored characters.
import ./clustering { clusters_of_passage, differ_only_in_size, opening_cluster, total_size }
import ./font { Font }
import ./joins { Cluster, MoreText }
import ./letters { letters_of, span, span_cuts, span_of_both }

pub spec fn are_sizes_of(draft: Font, text: [Char], sizes: [Int]) -> Bool {
  sizes.size == letters_of(draft, text).size
    and every n in 0..=sizes.size { sizes[..n].sum() == span(draft, text, n) }
}

pub proof fn next_sizes(draft: Font, text: [Char], sizes: [Int], next: Char, size: Int) {
  require are_sizes_of(draft, text, sizes) and sizes.sum() + size == text.size + 1

  spec after = if draft.ignored.has(next) { sizes } else { sizes + [size] }
  claim are_sizes_of(draft, text + [next], after)

  prove every n in 0..=after.size { after[..n].sum() == span(draft, text + [next], n) } by {
    span_of_both(draft, text, [next], n)
  }
}

pub proof fn later_sizes(draft: Font, text: [Char], sizes: [Int], count: Int) {
  require are_sizes_of(draft, text, sizes) and 0 <= count <= sizes.size

  spec end = span(draft, text, count)
  claim are_sizes_of(draft, text[end..], sizes[count..])
  claim end <= sizes.sum() and sizes[count..].sum() == sizes.sum() - end

  span_cuts(draft, text, count)
  prove every n in 0..=sizes.size - count {
    sizes[count..][..n].sum() == span(draft, text[end..], n)
  } by {
    span_of_both(draft, text[..end], text[end..], count + n)
  }
}

// Whether each cluster is the bare one, widened to end just after its last letter in the text.
spec fn widens(draft: Font, text: [Char], bare: [Cluster], clusters: [Cluster]) -> Bool {
  differ_only_in_size(bare, clusters) and every n in 0..=bare.size {
    total_size(clusters[..n]) == span(draft, text, total_size(bare[..n]))
  }
}

// If no later text can change the clusters of the letters, it can't change the widened ones.
pub proof fn widened_are_certain(
  draft: Font,
  text: [Char],
  bare: [Cluster],
  clusters: [Cluster],
  is_final: Bool,
) {
  require widens(draft, text, bare, clusters) and total_size(bare) <= letters_of(draft, text).size
  require every rest: MoreText {
    if rest.may_follow(is_final) {
      bare.is_prefix_of(draft.joins.clusters_of(letters_of(draft, text) + rest.text))
    }
  }

  spec end = span(draft, text, total_size(bare))
  claim total_size(clusters) == end
  claim every rest: MoreText {
    if rest.may_follow(is_final) {
      clusters_of_passage(draft, text + rest.text)
        == clusters + clusters_of_passage(draft, text[end..] + rest.text)
    }
  } by {
    more = MoreText { text: letters_of(draft, rest.text) }
    prove more.may_follow(is_final)
    prove every n in 0..=total_size(bare) {
      span(draft, text + rest.text, n) == span(draft, text, n)
    } by {
      span_of_both(draft, text, rest.text, n)
    }

    widened_come_first(draft, text + rest.text, bare, clusters)
  }
}

proof fn widened_come_first(draft: Font, text: [Char], bare: [Cluster], clusters: [Cluster]) {
  require bare.is_prefix_of(draft.joins.clusters_of(letters_of(draft, text)))
  require widens(draft, text, bare, clusters)

  spec letters = letters_of(draft, text)
  claim 0 <= total_size(bare) <= letters.size and 0 <= total_size(clusters) <= text.size
  claim draft.joins.clusters_of(letters)
    == bare + draft.joins.clusters_of(letters[total_size(bare)..])
  claim clusters_of_passage(draft, text)
    == clusters + clusters_of_passage(draft, text[total_size(clusters)..])

  decreases bare.size

  if not bare.is_empty() {
    last = bare.size - 1
    widened_come_first(draft, text, bare[..last], clusters[..last])
    count = total_size(bare[..last])
    start = total_size(clusters[..last])
    prove start == span(draft, text, count)
    span_cuts(draft, text, count)
    prove count < letters.size
    prove bare[last] == draft.joins.longest(letters[count..], letters.size - count)
    span_of_both(draft, text[..start], text[start..], total_size(bare))
    prove total_size(clusters[..last + 1]) == span(draft, text, total_size(bare[..last + 1]))
    prove clusters[last].size == span(draft, text[start..], bare[last].size)
    prove clusters[last] == opening_cluster(draft, text[start..])
  }
}
