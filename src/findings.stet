// What a proof has found so far, which each flush reports.
import ./collisions { CollidingPair, Collision, collisions_in }
import ./font { Font, RuleId }
import ./layout { Shape }
import ./letters { letters_of }
import ./tally { Listing, Tally }
import ./unattached { UnattachedMark, UnattachedPair, unattached_in }

// These quotas bound a connection's memory.
pub const max_colliding_pairs = 262_144
pub const max_unattached_pairs = 65_536

pub data Missing {
  character: Char,
  count: Int,
  first_at: Int,  // the start of its first shape
}

pub data Report {
  missing: List<Missing>,
  unattached: Listing<UnattachedPair>,
  colliding: Listing<CollidingPair>,
  unused: List<RuleId>,
}

pub type Findings {
  used: Set<RuleId> = Set(),
  unused: List<RuleId> = [],          // as of the last report, in the order that they were defined
  pub readonly rule_count: Size = 0,  // how many rules the font had then
  missing: Map<Char, Missing> = Map(),
  unattached: Tally<UnattachedPair> = Tally(max_unattached_pairs),
  pub readonly colliding: Tally<CollidingPair> = Tally(max_colliding_pairs),
  pub readonly shapes: ProofOnly<List<Shape>> = proof_only([]),
}
  claim every rule: RuleId { @used.has(rule) == has_applied(@shapes, rule) }
  claim every rule in @unused { Int(rule) < @rule_count }
  claim every rule: RuleId {
    Int(rule) >= @rule_count or @used.has(rule) or @unused.has(rule)
  }
  claim every j, later in @unused {
    every i in 0..j { @unused[i] < later }
  }

  claim every character: Char { @missing.has(character) == is_missing(@shapes, character) }
  claim every character, missing in @missing {
    missing.character == character and missing.is_true_of(@shapes)
  }

  // The map is in the order that its keys were met, which settles ties.
  claim every j, later in @missing.entry_list() {
    every i in 0..j {
      met_at(@shapes, @missing.entry_list()[i].value) < met_at(@shapes, later.value)
    }
  }

  claim @unattached.faults == unattached_in(@shapes)
  claim @unattached.max_counted == max_unattached_pairs
  claim @colliding.max_counted == max_colliding_pairs

pub fn Findings.new() -> Findings { Findings {} }

pub fn Findings.add_shape(edit self, shape: Shape) {
  claim @shapes == old @shapes + [shape] and @colliding.faults == old @colliding.faults

  @shapes = proof_only(@shapes + [shape])
  if shape.join is some(rule) { @used.add(rule) }
  if shape.kern is some(rule) { @used.add(rule) }
  if shape.role is :attached(rule, _) { @used.add(rule) }
  if (shape.role, shape.form) is (:unattached(base), :glyph(mark)) {
    @unattached.add(UnattachedMark { pair: UnattachedPair { base, mark }, start: shape.start })
  }

  if shape.form is :missing(character) {
    unseen = Missing { character, count: 0, first_at: shape.start }
    @missing.get_or_insert(character, unseen).count += 1
  }
}

pub fn Findings.add_collision(edit self, collision: Collision) {
  claim @colliding.faults == old @colliding.faults + [collision] and @shapes == old @shapes

  @colliding.add(collision)
}

// Readies the lists for a report. It only looks at the pairs that have come since the last one, and
// at the rules that are new or were unused then.
pub fn Findings.catch_up(edit self, draft: Font) {
  proved require @rule_count <= draft.rules.size
  claim @is_caught_up(draft)
    and @shapes == old @shapes
    and @colliding.faults == old @colliding.faults

  @colliding.catch_up()
  @unattached.catch_up()
  for at in @rule_count..draft.rules.size { @unused.push(RuleId.at(draft.rules, at)) }
  @rule_count = draft.rules.size
  @unused.retain(rule => not @used.has(rule))
}

pub fn Findings.report(self, draft: Font, max_pairs: u32) -> Report {
  proved require @is_caught_up(draft) and @colliding.faults == collisions_in(draft, @shapes)
  claim result.is_true_of(draft, @shapes, max_pairs)

  Report {
    missing: @missing_characters(),
    unattached: @unattached.most_frequent(max_pairs),
    colliding: @colliding.most_frequent(max_pairs),
    unused: @unused,
  }
}

// The most frequent come first, and ties stay in the order that they were met.
fn Findings.missing_characters(self) -> List<Missing> {
  claim are_all_missing(result, @shapes)

  @missing.values().sorted_by(missing => -missing.count)
}

// ## What the claims compare with

pub spec fn Findings.is_caught_up(self, draft: Font) -> Bool {
  @colliding.is_caught_up()
    and @unattached.is_caught_up()
    and @rule_count == draft.rules.size
    and every rule in @unused { not @used.has(rule) }
}

// The limits on pairs, here and below, are README.md's and not the code's.
pub spec fn Report.is_true_of(self, draft: Font, shapes: [Shape], max_pairs: Int) -> Bool {
  are_all_missing(@missing, shapes)
    and are_unused(@unused, draft, shapes)
    and tally.are_most_frequent(@unattached.listed, unattached_in(shapes), 65_536, max_pairs)
    and tally.are_most_frequent(@colliding.listed, collisions_in(draft, shapes), 262_144, max_pairs)
    and @unattached.may_lack_pairs == not can_vouch_for_unattached(shapes, max_pairs)
    and @colliding.may_lack_pairs == not can_vouch_for_collisions(draft, shapes, max_pairs)
}

pub spec fn can_vouch_for_unattached(shapes: [Shape], max_pairs: Int) -> Bool {
  tally.can_vouch_for(unattached_in(shapes), 65_536, max_pairs)
}

pub spec fn can_vouch_for_collisions(draft: Font, shapes: [Shape], max_pairs: Int) -> Bool {
  tally.can_vouch_for(collisions_in(draft, shapes), 262_144, max_pairs)
}

// Each missing character is listed once, the most frequent first.
spec fn are_all_missing(listed: [Missing], shapes: [Shape]) -> Bool {
  are_true = every missing in listed { missing.is_true_of(shapes) }
  are_complete = every shape in shapes {
    if shape.form is :missing(character) {
      any missing in listed { missing.character == character }
    }
  }

  are_ranked = every j in 0..listed.size {
    every i in 0..j {
      listed[i].character != listed[j].character
        and listed[i].count >= listed[j].count
        and (listed[i].count > listed[j].count
          or met_at(shapes, listed[i]) < met_at(shapes, listed[j]))
    }
  }

  are_true and are_complete and are_ranked
}

spec fn Missing.is_true_of(self, shapes: [Shape]) -> Bool {
  places = places_of(shapes, @character)
  @count == places.size and places.first()?.start == @first_at
}

spec fn is_missing(shapes: [Shape], character: Char) -> Bool {
  not places_of(shapes, character).is_empty()
}

spec fn met_at(shapes: [Shape], missing: Missing) -> Int {
  shapes.find_where(shape => shape.form == :missing(missing.character)) else shapes.size
}

spec fn places_of(shapes: [Shape], character: Char) -> [Shape] {
  shapes.filter(shape => shape.form == :missing(character))
}

// Just the font's rules that no shape names are listed, in the order that they were defined.
spec fn are_unused(listed: [RuleId], draft: Font, shapes: [Shape]) -> Bool {
  (every i in 1..listed.size { listed[i - 1] < listed[i] }) and every rule: RuleId {
    listed.has(rule) == (Int(rule) < draft.rules.size and not has_applied(shapes, rule))
  }
}

pub spec fn has_applied(shapes: [Shape], rule: RuleId) -> Bool {
  any shape in shapes {
    shape.join == rule
      or shape.kern == rule
      or (shape.role is :attached(anchor, _) and anchor == rule)
  }
}

// A designer who looks up a MISSING line finds that character there, after any ignored ones. It
// isn't ignored itself, and has no glyph.
pub proof fn missing_is_in_the_text(draft: Font, shapes: [Shape], text: [Char], missing: Missing) {
  require layout.spells(draft, shapes, text) and missing.is_true_of(shapes)
  claim 0 <= missing.first_at < text.size
  claim letters_of(draft, text[missing.first_at..]).first() == missing.character
  claim not draft.has(:ignore(missing.character))
  claim every glyph: Text { not draft.has(:character(missing.character, glyph)) }
}

// A faulty font never gets an empty list, however many of its pairs collide.
pub proof fn no_fault_is_hidden(draft: Font, shapes: [Shape], report: Report, max_pairs: Int) {
  require report.is_true_of(draft, shapes, max_pairs)
  claim if report.missing.is_empty() {
    every shape in shapes { shape.form is not :missing(_) }
  }

  claim if max_pairs > 0 and report.colliding.listed.is_empty() {
    collisions_in(draft, shapes).is_empty()
  }

  claim if max_pairs > 0 and report.unattached.listed.is_empty() {
    every shape in shapes { (shape.role, shape.form) is not (:unattached(_), :glyph(_)) }
  }
}

// A list that gets no error lacks no pair that's more frequent than one of its own, counted or not.
pub proof fn ok_hides_no_pair(draft: Font, shapes: [Shape], report: Report, max_pairs: Int) {
  require report.is_true_of(draft, shapes, max_pairs)

  spec all = collisions_in(draft, shapes)
  spec marks = unattached_in(shapes)
  claim if not report.colliding.may_lack_pairs {
    every one in all {
      tally.is_listed_or_beaten(one.pair, report.colliding.listed, all, max_pairs)
    }
  }

  claim if not report.unattached.may_lack_pairs {
    every one in marks {
      tally.is_listed_or_beaten(one.pair, report.unattached.listed, marks, max_pairs)
    }
  }

  tally.few_are_all_counted(all, 262_144)
  tally.few_are_all_counted(marks, 65_536)
}
