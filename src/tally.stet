// Counts a text's faults of one kind by the pair that has them, and lists the most frequent pairs.
// P is the type of a pair, such as two glyphs that collide, or a base and its unattached mark.
import ./ranking { Ranking }

// One place at which a pair goes wrong.
pub data Fault<P> {
  pair: P,
  start: Int,
  depth: Int = 0,  // how bad it is, if faults of its kind can differ in that
}

pub data Figures<P> { pair: P, count: Int, first_at: Int, worst_depth: Int }

pub data Listing<P> {
  listed: List<Figures<P>>,
  may_lack_pairs: Bool,  // Some were asked for, but there were too many to count them all.
}

// What a tally keeps of a pair, besides the count in its ranking.
data Seen { first_at: Int, worst_depth: Int }

pub type Tally<P: Key + Plain> {
  pub readonly max_counted: Size,  // Only this many different pairs are counted, the first to come.
  pairs: Map<P, Seen> = Map(),
  ranking: Ranking = Ranking(),  // of the pairs, by their positions in that map
  has_too_many: Bool = false,
  pub readonly faults: ProofOnly<List<Fault<P>>> = proof_only([]),
}
  claim @has_too_many == (count_pairs(@faults) > @max_counted)
  claim @pairs.size == min(count_pairs(@faults), @max_counted)
  claim every pair: P { @pairs.has(pair) == is_counted(@faults, pair, @max_counted) }
  claim every pair: P {
    @pairs.has(pair) or @has_too_many or faults_of(@faults, pair).is_empty()
  }
  claim @ranking.counts.size == @pairs.size
  claim every at in 0..@pairs.size {
    are_true_of(figures_at(@pairs, @ranking.counts, at), @faults)
  }

  // The map is in the order that its keys were met, which settles ties.
  claim every j, later in @pairs.entry_list() {
    every i in 0..j {
      met_at(@faults, @pairs.entry_list()[i].key) < met_at(@faults, later.key)
    }
  }

pub fn Tally.new(max_counted: Size) -> Tally<P> {
  claim result.max_counted == max_counted and result.faults.is_empty()

  Tally { max_counted }
}

pub fn Tally.add(edit self, fault: Fault<P>) {
  claim @faults == old @faults + [fault] and @max_counted == old @max_counted

  @faults = proof_only(@faults + [fault])
  Fault { pair, start, depth } = fault
  if @pairs.size >= @max_counted and not @pairs.has(pair) {
    @has_too_many = true
    return
  }

  at = @pairs.position_or_insert(pair, Seen { first_at: start, worst_depth: depth })
  edit seen = @pairs.value_at(at)
  seen.worst_depth = max(seen.worst_depth, depth)
  @ranking.raise(at)
}

// Readies the list. It only looks at the pairs that have come since the last call.
pub fn Tally.catch_up(edit self) {
  claim @is_caught_up() and @faults == old @faults and @max_counted == old @max_counted

  @ranking.catch_up()
}

// Ties stay in the order that they were met.
pub fn Tally.most_frequent(self, max_listed: u32) -> Listing<P> {
  proved require @is_caught_up()
  claim are_most_frequent(result.listed, @faults, @max_counted, max_listed)
  claim result.may_lack_pairs == not can_vouch_for(@faults, @max_counted, max_listed)

  top = @ranking.top(max_listed)
  listed = top.map(at => figures_at(@pairs, @ranking.counts, at))
  prove every at, entry in @pairs.entry_list() {
    if top.has(at) {
      any figures in listed { figures.pair == entry.key }
    } else {
      listed.size == max_listed and every figures in listed {
        figures.count > @ranking.counts[at]
          or (figures.count == @ranking.counts[at]
            and met_at(@faults, figures.pair) < met_at(@faults, entry.key))
      }
    }
  }

  prove every fault in @faults {
    if @pairs.has(fault.pair) { is_listed_or_beaten(fault.pair, listed, @faults, max_listed) }
  }

  Listing { listed, may_lack_pairs: @has_too_many and max_listed > 0 }
}

fn figures_at<P: Key + Plain>(pairs: Map<P, Seen>, counts: [Int], at: Int) -> Figures<P> {
  Seen { first_at, worst_depth } = pairs.value_at(at)
  Figures { pair: pairs.key_at(at), count: counts[at], first_at, worst_depth }
}

// ## What the claims compare with

pub spec fn Tally.is_caught_up(self) -> Bool { @ranking.is_caught_up() }

pub spec fn can_vouch_for<P: Key + Plain>(
  all: [Fault<P>],
  max_counted: Int,
  max_listed: Int,
) -> Bool {
  max_listed == 0 or count_pairs(all) <= max_counted
}

// These are the most frequent of the pairs that are counted, with their figures over all the text.
pub spec fn are_most_frequent<P: Key + Plain>(
  listed: [Figures<P>],
  all: [Fault<P>],
  max_counted: Int,
  max_listed: Int,
) -> Bool {
  are_true = every figures in listed {
    are_true_of(figures, all) and is_counted(all, figures.pair, max_counted)
  }

  are_complete = every fault in all {
    if is_counted(all, fault.pair, max_counted) {
      is_listed_or_beaten(fault.pair, listed, all, max_listed)
    }
  }

  are_ranked = every j in 0..listed.size {
    every i in 0..j {
      listed[i].pair != listed[j].pair
        and listed[i].count >= listed[j].count
        and (listed[i].count > listed[j].count
          or met_at(all, listed[i].pair) < met_at(all, listed[j].pair))
    }
  }

  listed.size <= max_listed and are_true and are_complete and are_ranked
}

// A pair is only left out if the list is full of pairs that came more often, or as often and
// sooner.
pub spec fn is_listed_or_beaten<P: Key + Plain>(
  pair: P,
  listed: [Figures<P>],
  all: [Fault<P>],
  max_listed: Int,
) -> Bool {
  count = faults_of(all, pair).size
  (any figures in listed { figures.pair == pair })
    or (listed.size == max_listed and every figures in listed {
      figures.count > count
        or (figures.count == count and met_at(all, figures.pair) < met_at(all, pair))
    })
}

// Whether it's among the first `max_counted` different pairs.
spec fn is_counted<P: Key + Plain>(all: [Fault<P>], pair: P, max_counted: Int) -> Bool {
  at = all.find_where(fault => fault.pair == pair) else return false
  count_pairs(all[..at]) < max_counted
}

spec fn are_true_of<P: Key + Plain>(figures: Figures<P>, all: [Fault<P>]) -> Bool {
  own = faults_of(all, figures.pair)
  figures.count == own.size
    and own.first()?.start == figures.first_at
    and (any fault in own { fault.depth == figures.worst_depth })
    and every fault in own { fault.depth <= figures.worst_depth }
}

spec fn met_at<P: Key + Plain>(all: [Fault<P>], pair: P) -> Int {
  all.find_where(fault => fault.pair == pair) else all.size
}

spec fn faults_of<P: Key + Plain>(all: [Fault<P>], pair: P) -> [Fault<P>] {
  all.filter(fault => fault.pair == pair)
}

// How many different pairs there are.
spec fn count_pairs<P: Key + Plain>(all: [Fault<P>]) -> Int {
  last = all.last() else return 0
  earlier = all[..all.size - 1]
  count_pairs(earlier) + if faults_of(earlier, last.pair).is_empty() { 1 } else { 0 }
}

pub proof fn few_are_all_counted<P: Key + Plain>(all: [Fault<P>], max_counted: Int) {
  claim if count_pairs(all) <= max_counted {
    every fault in all { is_counted(all, fault.pair, max_counted) }
  }

  decreases all.size

  if not all.is_empty() { few_are_all_counted(all[..all.size - 1], max_counted) }
}
