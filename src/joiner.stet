// Finds the clusters in a text that arrives in chunks. A letter here is any character that isn't
// ignored. Joins only see the letters, and each cluster then takes in the ignored characters that
// came before any of its own.
import ./clustering { clusters_of_all, clusters_of_passage, differ_only_in_size, total_size }
import ./font { Font }
import ./joins { Cluster, MoreText }
import ./letters { letters_of, span }
import ./widening { are_sizes_of, later_sizes, next_sizes, widened_are_certain }

pub type Joiner {
  held: List<Char> = [],   // the last letters, if a joined form may begin there
  sizes: List<Int> = [],   // of each held letter, with the ignored characters before it
  ignored_count: Int = 0,  // how many ignored characters have come since the last letter

  // A passage is the text between two flushes.
  pub readonly passages: ProofOnly<List<List<Char>>> = proof_only([]),
  pub readonly unflushed: ProofOnly<List<Char>> = proof_only([]),
  pub readonly waiting: ProofOnly<List<Char>> = proof_only([]),      // what's in no cluster yet
  pub readonly clusters: ProofOnly<List<Cluster>> = proof_only([]),  // all that it has returned
}

pub fn Joiner.new() -> Joiner { Joiner {} }

pub fn Joiner.feed(edit self, draft: Font, chunk: [Char]) -> List<Cluster> {
  proved require @is_for(draft)
  claim @is_for(draft)
  claim @passages == old @passages and @unflushed == old @unflushed + chunk
  claim @clusters == old @clusters + result
  claim total_size(result) + @waiting.size == (old @waiting).size + chunk.size

  // Whatever text comes later, these are the clusters that the whole text begins with.
  claim every rest: MoreText {
    clusters_of_passage(draft, old @waiting + chunk + rest.text)
      == result + clusters_of_passage(draft, @waiting + rest.text)
  }

  spec before = self
  @hold(draft, chunk)
  clusters = @release(draft, is_final: false)
  @unflushed = proof_only(@unflushed + chunk)
  @clusters = proof_only(@clusters + clusters)
  prove every rest: MoreText { @leads_to(draft, rest) } by {
    prove before.leads_to(draft, MoreText { text: chunk + rest.text })
  }

  clusters
}

pub fn Joiner.flush(edit self, draft: Font) -> List<Cluster> {
  proved require @is_for(draft)
  claim result == clusters_of_passage(draft, old @waiting) and @waiting.is_empty()
  claim @is_for(draft) and @clusters == clusters_of_all(draft, @passages)
  claim @passages == old @passages + [old @unflushed] and @unflushed.is_empty()
  claim @clusters == old @clusters + result

  prove @leads_to(draft, MoreText { text: [] })
  var clusters = @release(draft, is_final: true)

  // Every character needs a shape, and there may never be another letter to take these in.
  if @ignored_count > 0 {
    prove draft.ignored.has(@waiting[0])
    clusters.push(Cluster { content: :ignored, size: @ignored_count })
  }

  @ignored_count = 0
  @waiting = proof_only([])
  @passages = proof_only(@passages + [@unflushed])
  @unflushed = proof_only([])
  @clusters = proof_only(@clusters + clusters)
  clusters
}

fn Joiner.hold(edit self, draft: Font, chunk: [Char]) {
  proved require @holds_waiting(draft)
  claim @holds_waiting(draft) and @waiting == old @waiting + chunk

  // Ignored characters are only counted, so a run of them can be any length.
  for character in chunk {
    size = @ignored_count + 1
    proof next_sizes(draft, @waiting, @sizes, character, size)
    @waiting = proof_only(@waiting + [character])
    if draft.ignored.has(character) {
      @ignored_count = size
    } else {
      @held.push(character)
      @sizes.push(size)
      @ignored_count = 0
    }
  }
}

fn Joiner.release(edit self, draft: Font, is_final: Bool) -> List<Cluster> {
  proved require @holds_waiting(draft)
  claim @holds_waiting(draft) and (@held.is_empty() or not is_final)
  claim total_size(result) + @waiting.size == (old @waiting).size
  claim every rest: MoreText {
    if rest.may_follow(is_final) {
      clusters_of_passage(draft, old @waiting + rest.text)
        == result + clusters_of_passage(draft, @waiting + rest.text)
    }
  }

  spec text = @waiting
  (joined, count) = draft.joins.split(@held, is_final)
  spec bare = joined
  var clusters = joined
  if @sizes.any(size => size != 1) { resize(edit clusters, @sizes) }  // This test only saves time.
  proof later_sizes(draft, text, @sizes, count)
  @held.remove_range(0, count)
  @sizes.remove_range(0, count)

  @waiting = proof_only(text[span(draft, text, count)..])
  proof widened_are_certain(draft, text, bare, clusters, is_final)
  clusters
}

// Turns each cluster's count of letters into the sum of their sizes.
fn resize(edit clusters: List<Cluster>, sizes: [Int]) {
  spec bare = old clusters
  claim differ_only_in_size(bare, clusters)
  claim every n in 0..=bare.size {
    0 <= total_size(bare[..n]) <= sizes.size
      and total_size(clusters[..n]) == sizes[..total_size(bare[..n])].sum()
  }

  var start = 0
  for at in 0..clusters.size {
    invariant start == total_size(bare[..at])
    invariant every n in 0..=at {
      0 <= total_size(bare[..n]) <= sizes.size
        and total_size(clusters[..n]) == sizes[..total_size(bare[..n])].sum()
    }

    end = start + clusters[at].size
    clusters[at].size = sizes[start..end].sum()
    start = end
  }
}

// ## What the claims compare with

// Whether the clusters so far are right for this font, whatever text comes next.
pub spec fn Joiner.is_for(self, draft: Font) -> Bool {
  @holds_waiting(draft) and every rest: MoreText { @leads_to(draft, rest) }
}

spec fn Joiner.leads_to(self, draft: Font, rest: MoreText) -> Bool {
  clusters_of_all(draft, @passages) + clusters_of_passage(draft, @unflushed + rest.text)
    == @clusters + clusters_of_passage(draft, @waiting + rest.text)
}

// Whether the held letters, their sizes and the ignored count stand for the text that's waiting.
spec fn Joiner.holds_waiting(self, draft: Font) -> Bool {
  @held == letters_of(draft, @waiting)
    and are_sizes_of(draft, @waiting, @sizes)
    and @sizes.sum() + @ignored_count == @waiting.size
}
