// Counts the marks that found no anchor, by their base and their glyph.
import ./font { GlyphId }
import ./layout { Base, Shape }
import ./ranking { Ranking }

pub const max_different_pairs = 65_536  // This quota bounds a connection's memory.

pub data LooseMark { base: Base, mark: GlyphId, start: Int }
pub data UnattachedPair { base: Base, mark: GlyphId, count: Int, first_at: Int }

pub type Tally {
  pairs: Map<(Base, GlyphId), UnattachedPair> = Map(),
  ranking: Ranking = Ranking(),  // of the pairs, by their positions in that map
  pub readonly has_too_many: Bool = false,
  pub readonly marks: ProofOnly<List<LooseMark>> = proof_only([]),
}
  claim @has_too_many == (count_pairs(@marks) > max_different_pairs)
  claim @pairs.size == min(count_pairs(@marks), max_different_pairs)
  claim every key: (Base, GlyphId) { @pairs.has(key) == is_counted(@marks, key.0, key.1) }
  claim every key: (Base, GlyphId) {
    if @pairs.get(key) is some(pair) {
      (pair.base, pair.mark) == key and pair.is_true_of(@marks)
    } else {
      @has_too_many or marks_of(@marks, key.0, key.1).is_empty()
    }
  }

  claim @ranking.counts.size == @pairs.size
  claim every at, entry in @pairs.entry_list() { @ranking.counts.get(at) == entry.value.count }

  // The map is in the order that its keys were met, which settles ties.
  claim every j, later in @pairs.entry_list() {
    every i in 0..j {
      met_at(@marks, @pairs.entry_list()[i].value) < met_at(@marks, later.value)
    }
  }

pub fn Tally.new() -> Tally { Tally {} }

pub fn Tally.add(edit self, loose: LooseMark) {
  claim @marks == old @marks + [loose]

  @marks = proof_only(@marks + [loose])
  LooseMark { base, mark, start } = loose
  if @pairs.size >= max_different_pairs and not @pairs.has((base, mark)) {
    @has_too_many = true
    return
  }

  unseen = UnattachedPair { base, mark, count: 0, first_at: start }
  at = @pairs.position_or_insert((base, mark), unseen)
  edit pair = @pairs.value_at(at)
  pair.count += 1
  @ranking.raise(at, pair.count)
}

pub fn Tally.catch_up(edit self) {
  claim @is_caught_up() and @marks == old @marks

  while @ranking.next_waiting() is some(at) { @ranking.file_next(@pairs.value_at(at).count) }
}

// Ties stay in the order that they were met.
pub fn Tally.most_frequent(self, max_count: u32) -> List<UnattachedPair> {
  proved require @is_caught_up()
  claim are_most_frequent(result, @marks, max_count)

  top = @ranking.top(max_count)
  listed = top.map(at => @pairs.value_at(at))
  prove every at, entry in @pairs.entry_list() {
    if top.has(at) {
      listed.has(entry.value)
    } else {
      listed.size == max_count and every pair in listed {
        pair.count > entry.value.count
          or (pair.count == entry.value.count
            and met_at(@marks, pair) < met_at(@marks, entry.value))
      }
    }
  }

  prove every one in @marks {
    if @pairs.has((one.base, one.mark)) { is_listed_or_beaten(one, listed, @marks, max_count) }
  }

  listed
}

// ## What the claims compare with

pub spec fn Tally.is_caught_up(self) -> Bool { @ranking.is_caught_up() }

pub spec fn loose_marks_in(shapes: [Shape]) -> [LooseMark] {
  shapes.flat_map(shape => if_loose(shape))
}

// This is empty unless the shape is an unattached mark.
spec fn if_loose(shape: Shape) -> [LooseMark] {
  (:unattached(base), :glyph(mark)) = (shape.role, shape.form) else return []
  [LooseMark { base, mark, start: shape.start }]
}

pub spec fn can_vouch_for(shapes: [Shape], max_count: Int) -> Bool {
  max_count == 0 or count_pairs(loose_marks_in(shapes)) <= 65_536
}

// These are the most frequent of the pairs that are counted, with their figures over all the text.
pub spec fn are_most_frequent(listed: [UnattachedPair], all: [LooseMark], max_count: Int) -> Bool {
  are_true = every pair in listed {
    pair.is_true_of(all) and is_counted(all, pair.base, pair.mark)
  }

  are_complete = every one in all {
    if is_counted(all, one.base, one.mark) { is_listed_or_beaten(one, listed, all, max_count) }
  }

  are_ranked = every j in 0..listed.size {
    every i in 0..j {
      (listed[i].base, listed[i].mark) != (listed[j].base, listed[j].mark)
        and listed[i].count >= listed[j].count
        and (listed[i].count > listed[j].count or met_at(all, listed[i]) < met_at(all, listed[j]))
    }
  }

  listed.size <= max_count and are_true and are_complete and are_ranked
}

// A pair is only left out if the list is full of pairs that came more often, or as often and
// sooner.
pub spec fn is_listed_or_beaten(
  one: LooseMark,
  listed: [UnattachedPair],
  all: [LooseMark],
  max_count: Int,
) -> Bool {
  count = marks_of(all, one.base, one.mark).size
  at = all.find_where(other => other.base == one.base and other.mark == one.mark) else all.size
  (any pair in listed { pair.base == one.base and pair.mark == one.mark })
    or (listed.size == max_count and every pair in listed {
      pair.count > count or (pair.count == count and met_at(all, pair) < at)
    })
}

// Whether it's among the first 65,536 different pairs.
spec fn is_counted(all: [LooseMark], base: Base, mark: GlyphId) -> Bool {
  at = all.find_where(one => one.base == base and one.mark == mark) else return false
  count_pairs(all[..at]) < 65_536
}

spec fn UnattachedPair.is_true_of(self, all: [LooseMark]) -> Bool {
  own = marks_of(all, @base, @mark)
  @count == own.size and own.first()?.start == @first_at
}

spec fn met_at(all: [LooseMark], pair: UnattachedPair) -> Int {
  all.find_where(one => one.base == pair.base and one.mark == pair.mark) else all.size
}

spec fn marks_of(all: [LooseMark], base: Base, mark: GlyphId) -> [LooseMark] {
  all.filter(one => one.base == base and one.mark == mark)
}

// How many different pairs there are.
spec fn count_pairs(all: [LooseMark]) -> Int {
  last = all.last() else return 0
  earlier = all[..all.size - 1]
  count_pairs(earlier) + if marks_of(earlier, last.base, last.mark).is_empty() { 1 } else { 0 }
}

pub proof fn few_are_all_counted(all: [LooseMark]) {
  claim if count_pairs(all) <= 65_536 {
    every one in all { is_counted(all, one.base, one.mark) }
  }

  decreases all.size

  if not all.is_empty() { few_are_all_counted(all[..all.size - 1]) }
}
