// What a proof has found so far, which each flush reports.
import ./collisions { Collision, collisions_in }
import ./font { Font, GlyphId, RuleId }
import ./layout { Shape }
import ./letters { letters_of }
import ./ranking { Ranking }
import ./tally { Listing, Tally }
import ./unattached { UnattachedMark, UnattachedPair, unattached_in }

// These quotas bound a connection's memory.
pub const max_colliding_pairs = 262_144
pub const max_unattached_pairs = 65_536

pub data Missing {
  character: Char,
  count: Int,
  first_at: Int,  // the start of its first shape
}

pub data CollidingPair {
  first: GlyphId,
  second: GlyphId,
  count: Int,
  first_at: Int,
  worst_depth: Int,
}

pub data Report {
  missing: List<Missing>,
  unattached: Listing<UnattachedPair>,
  pairs: List<CollidingPair>,
  unused: List<RuleId>,
  may_lack_pairs: Bool,  // Some were asked for, but too many collided to count them all.
}

pub type Findings {
  used: Set<RuleId> = Set(),
  unused: List<RuleId> = [],          // as of the last report, in the order that they were defined
  pub readonly rule_count: Size = 0,  // how many rules the font had then
  missing: Map<Char, Missing> = Map(),
  unattached: Tally<UnattachedPair> = Tally(max_unattached_pairs),
  pairs: Map<(GlyphId, GlyphId), CollidingPair> = Map(),
  ranking: Ranking = Ranking(),  // of the pairs, by their positions in that map
  has_too_many_pairs: Bool = false,
  pub readonly shapes: ProofOnly<List<Shape>> = proof_only([]),
  pub readonly collisions: ProofOnly<List<Collision>> = proof_only([]),
}
  claim every rule: RuleId { @used.has(rule) == has_applied(@shapes, rule) }
  claim every rule in @unused { Int(rule) < @rule_count }
  claim every rule: RuleId {
    Int(rule) >= @rule_count or @used.has(rule) or @unused.has(rule)
  }
  claim every j, later in @unused {
    every i in 0..j { @unused[i] < later }
  }

  claim every character: Char { @missing.has(character) == is_missing(@shapes, character) }
  claim every character, missing in @missing {
    missing.character == character and missing.is_true_of(@shapes)
  }

  claim @unattached.faults == unattached_in(@shapes)
    and @unattached.max_counted == max_unattached_pairs
  claim @has_too_many_pairs == (count_pairs(@collisions) > max_colliding_pairs)
  claim @pairs.size == min(count_pairs(@collisions), max_colliding_pairs)
  claim every key: (GlyphId, GlyphId) { @pairs.has(key) == is_counted(@collisions, key.0, key.1) }
  claim every key: (GlyphId, GlyphId) {
    if @pairs.get(key) is some(pair) {
      (pair.first, pair.second) == key and pair.is_true_of(@collisions)
    } else {
      @has_too_many_pairs or collisions_of(@collisions, key.0, key.1).is_empty()
    }
  }

  claim @ranking.counts.size == @pairs.size
  claim every at, entry in @pairs.entry_list() { @ranking.counts.get(at) == entry.value.count }

  // The maps are in the order that their keys were met, which settles ties.
  claim every j, later in @missing.entry_list() {
    every i in 0..j {
      met_at(@shapes, @missing.entry_list()[i].value) < met_at(@shapes, later.value)
    }
  }

  claim every j, later in @pairs.entry_list() {
    every i in 0..j {
      collided_at(@collisions, @pairs.entry_list()[i].value) < collided_at(@collisions, later.value)
    }
  }

pub fn Findings.new() -> Findings { Findings {} }

pub fn Findings.add_shape(edit self, shape: Shape) {
  claim @shapes == old @shapes + [shape] and @collisions == old @collisions

  @shapes = proof_only(@shapes + [shape])
  if shape.join is some(rule) { @used.add(rule) }
  if shape.kern is some(rule) { @used.add(rule) }
  if shape.role is :attached(rule, _) { @used.add(rule) }
  if (shape.role, shape.form) is (:unattached(base), :glyph(mark)) {
    @unattached.add(UnattachedMark { pair: UnattachedPair { base, mark }, start: shape.start })
  }

  if shape.form is :missing(character) {
    unseen = Missing { character, count: 0, first_at: shape.start }
    @missing.get_or_insert(character, unseen).count += 1
  }
}

pub fn Findings.add_collision(edit self, collision: Collision) {
  claim @collisions == old @collisions + [collision] and @shapes == old @shapes

  @collisions = proof_only(@collisions + [collision])
  Collision { first, second, start, depth } = collision
  if @pairs.size >= max_colliding_pairs and not @pairs.has((first, second)) {
    @has_too_many_pairs = true
    return
  }

  unseen = CollidingPair { first, second, count: 0, first_at: start, worst_depth: depth }
  at = @pairs.position_or_insert((first, second), unseen)
  edit pair = @pairs.value_at(at)
  pair.count += 1
  pair.worst_depth = max(pair.worst_depth, depth)
  @ranking.raise(at, pair.count)
}

// Readies the lists for a report. It only looks at the pairs that have come since the last one, and
// at the rules that are new or were unused then.
pub fn Findings.catch_up(edit self, draft: Font) {
  proved require @rule_count <= draft.rules.size
  claim @is_caught_up(draft) and @shapes == old @shapes and @collisions == old @collisions

  while @ranking.next_waiting() is some(at) { @ranking.file_next(@pairs.value_at(at).count) }
  @unattached.catch_up()
  for at in @rule_count..draft.rules.size { @unused.push(RuleId.at(draft.rules, at)) }
  @rule_count = draft.rules.size
  @unused.retain(rule => not @used.has(rule))
}

pub fn Findings.report(self, draft: Font, max_pairs: u32) -> Report {
  proved require @is_caught_up(draft) and @collisions == collisions_in(draft, @shapes)
  claim result.is_true_of(draft, @shapes, max_pairs)

  Report {
    pairs: @most_frequent_collisions(max_pairs),
    missing: @missing_characters(),
    unattached: @unattached.most_frequent(max_pairs),
    unused: @unused,
    may_lack_pairs: @has_too_many_pairs and max_pairs > 0,
  }
}

// Ties stay in the order that they were met.
fn Findings.most_frequent_collisions(self, max_count: u32) -> List<CollidingPair> {
  proved require @ranking.is_caught_up()
  claim are_most_frequent(result, @collisions, max_count)

  top = @ranking.top(max_count)
  listed = top.map(at => @pairs.value_at(at))
  prove every at, entry in @pairs.entry_list() {
    if top.has(at) {
      listed.has(entry.value)
    } else {
      listed.size == max_count and every pair in listed {
        pair.count > entry.value.count
          or (pair.count == entry.value.count
            and collided_at(@collisions, pair) < collided_at(@collisions, entry.value))
      }
    }
  }

  prove every one in @collisions {
    if @pairs.has((one.first, one.second)) {
      is_listed_or_beaten(one, listed, @collisions, max_count)
    }
  }

  listed
}

// The most frequent come first, and ties stay in the order that they were met.
fn Findings.missing_characters(self) -> List<Missing> {
  claim are_all_missing(result, @shapes)

  @missing.values().sorted_by(missing => -missing.count)
}

// ## What the claims compare with

pub spec fn Findings.is_caught_up(self, draft: Font) -> Bool {
  @ranking.is_caught_up()
    and @unattached.is_caught_up()
    and @rule_count == draft.rules.size
    and every rule in @unused { not @used.has(rule) }
}

pub spec fn Report.is_true_of(self, draft: Font, shapes: [Shape], max_pairs: Int) -> Bool {
  are_all_missing(@missing, shapes)
    and are_unused(@unused, draft, shapes)
    and tally.are_most_frequent(@unattached.listed, unattached_in(shapes), 65_536, max_pairs)
    and are_most_frequent(@pairs, collisions_in(draft, shapes), max_pairs)
    and @unattached.may_lack_pairs == not can_vouch_for_unattached(shapes, max_pairs)
    and @may_lack_pairs == not can_vouch_for_collisions(draft, shapes, max_pairs)
}

pub spec fn can_vouch_for_unattached(shapes: [Shape], max_pairs: Int) -> Bool {
  tally.can_vouch_for(unattached_in(shapes), 65_536, max_pairs)
}

pub spec fn can_vouch_for_collisions(draft: Font, shapes: [Shape], max_pairs: Int) -> Bool {
  max_pairs == 0 or count_pairs(collisions_in(draft, shapes)) <= 262_144
}

// Each missing character is listed once, the most frequent first.
spec fn are_all_missing(listed: [Missing], shapes: [Shape]) -> Bool {
  are_true = every missing in listed { missing.is_true_of(shapes) }
  are_complete = every shape in shapes {
    if shape.form is :missing(character) {
      any missing in listed { missing.character == character }
    }
  }

  are_ranked = every j in 0..listed.size {
    every i in 0..j {
      listed[i].character != listed[j].character
        and listed[i].count >= listed[j].count
        and (listed[i].count > listed[j].count
          or met_at(shapes, listed[i]) < met_at(shapes, listed[j]))
    }
  }

  are_true and are_complete and are_ranked
}

spec fn Missing.is_true_of(self, shapes: [Shape]) -> Bool {
  places = places_of(shapes, @character)
  @count == places.size and places.first()?.start == @first_at
}

spec fn is_missing(shapes: [Shape], character: Char) -> Bool {
  not places_of(shapes, character).is_empty()
}

spec fn met_at(shapes: [Shape], missing: Missing) -> Int {
  shapes.find_where(shape => shape.form == :missing(missing.character)) else shapes.size
}

spec fn places_of(shapes: [Shape], character: Char) -> [Shape] {
  shapes.filter(shape => shape.form == :missing(character))
}

// These are the most frequent of the pairs that are counted, with their figures over all the text.
spec fn are_most_frequent(listed: [CollidingPair], all: [Collision], max_count: Int) -> Bool {
  are_true = every pair in listed {
    pair.is_true_of(all) and is_counted(all, pair.first, pair.second)
  }

  are_complete = every one in all {
    if is_counted(all, one.first, one.second) { is_listed_or_beaten(one, listed, all, max_count) }
  }

  are_ranked = every j in 0..listed.size {
    every i in 0..j {
      (listed[i].first, listed[i].second) != (listed[j].first, listed[j].second)
        and listed[i].count >= listed[j].count
        and (listed[i].count > listed[j].count
          or collided_at(all, listed[i]) < collided_at(all, listed[j]))
    }
  }

  listed.size <= max_count and are_true and are_complete and are_ranked
}

// A pair is only left out if the list is full of pairs that came more often, or as often and
// sooner.
spec fn is_listed_or_beaten(
  one: Collision,
  listed: [CollidingPair],
  all: [Collision],
  max_count: Int,
) -> Bool {
  count = collisions_of(all, one.first, one.second).size
  at = all.find_where(other => other.first == one.first and other.second == one.second)
    else all.size
  (any pair in listed { pair.first == one.first and pair.second == one.second })
    or (listed.size == max_count and every pair in listed {
      pair.count > count or (pair.count == count and collided_at(all, pair) < at)
    })
}

// Whether it's among the first 262,144 different pairs to collide.
spec fn is_counted(all: [Collision], first: GlyphId, second: GlyphId) -> Bool {
  at = all.find_where(one => one.first == first and one.second == second) else return false
  count_pairs(all[..at]) < 262_144
}

spec fn CollidingPair.is_true_of(self, all: [Collision]) -> Bool {
  own = collisions_of(all, @first, @second)
  @count == own.size
    and own.first()?.start == @first_at
    and (any one in own { one.depth == @worst_depth })
    and every one in own { one.depth <= @worst_depth }
}

spec fn collided_at(all: [Collision], pair: CollidingPair) -> Int {
  all.find_where(one => one.first == pair.first and one.second == pair.second) else all.size
}

spec fn collisions_of(all: [Collision], first: GlyphId, second: GlyphId) -> [Collision] {
  all.filter(one => one.first == first and one.second == second)
}

// How many different pairs collide.
spec fn count_pairs(all: [Collision]) -> Int {
  last = all.last() else return 0
  earlier = all[..all.size - 1]
  count_pairs(earlier)
    + if collisions_of(earlier, last.first, last.second).is_empty() { 1 } else { 0 }
}

proof fn few_are_all_counted(all: [Collision]) {
  claim if count_pairs(all) <= 262_144 {
    every one in all { is_counted(all, one.first, one.second) }
  }

  decreases all.size

  if not all.is_empty() { few_are_all_counted(all[..all.size - 1]) }
}

// Just the font's rules that no shape names are listed, in the order that they were defined.
spec fn are_unused(listed: [RuleId], draft: Font, shapes: [Shape]) -> Bool {
  (every i in 1..listed.size { listed[i - 1] < listed[i] }) and every rule: RuleId {
    listed.has(rule) == (Int(rule) < draft.rules.size and not has_applied(shapes, rule))
  }
}

pub spec fn has_applied(shapes: [Shape], rule: RuleId) -> Bool {
  any shape in shapes {
    shape.join == rule
      or shape.kern == rule
      or (shape.role is :attached(anchor, _) and anchor == rule)
  }
}

// A designer who looks up a MISSING line finds that character there, after any ignored ones. It
// isn't ignored itself, and has no glyph.
pub proof fn missing_is_in_the_text(draft: Font, shapes: [Shape], text: [Char], missing: Missing) {
  require layout.spells(draft, shapes, text) and missing.is_true_of(shapes)
  claim 0 <= missing.first_at < text.size
  claim letters_of(draft, text[missing.first_at..]).first() == missing.character
  claim not draft.has(:ignore(missing.character))
  claim every glyph: Text { not draft.has(:character(missing.character, glyph)) }
}

// A faulty font never gets an empty list, however many of its pairs collide.
pub proof fn no_fault_is_hidden(draft: Font, shapes: [Shape], report: Report, max_pairs: Int) {
  require report.is_true_of(draft, shapes, max_pairs)
  claim if report.missing.is_empty() {
    every shape in shapes { shape.form is not :missing(_) }
  }

  claim if max_pairs > 0 and report.pairs.is_empty() { collisions_in(draft, shapes).is_empty() }

  claim if max_pairs > 0 and report.unattached.listed.is_empty() {
    every shape in shapes { (shape.role, shape.form) is not (:unattached(_), :glyph(_)) }
  }
}

// A list that gets no error lacks no pair that's more frequent than one of its own, counted or not.
pub proof fn ok_hides_no_pair(draft: Font, shapes: [Shape], report: Report, max_pairs: Int) {
  require report.is_true_of(draft, shapes, max_pairs)

  spec all = collisions_in(draft, shapes)
  spec marks = unattached_in(shapes)
  claim if not report.may_lack_pairs {
    every one in all { is_listed_or_beaten(one, report.pairs, all, max_pairs) }
  }

  claim if not report.unattached.may_lack_pairs {
    every one in marks {
      tally.is_listed_or_beaten(one.pair, report.unattached.listed, marks, max_pairs)
    }
  }

  few_are_all_counted(all)
  tally.few_are_all_counted(marks, 65_536)
}
