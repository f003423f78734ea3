// What a proof has found so far, which each flush reports.
import ./font { Font, RuleId }
import ./layout { Shape }

pub data Missing {
  character: Char,
  count: Int,
  first_at: Int,  // the start of its first shape
}

pub type Findings { used: Set<RuleId> = Set(), missing: Map<Char, Missing> = Map() }

pub fn Findings.new() -> Findings { Findings {} }

pub fn Findings.add_shape(edit self, shape: Shape) {
  if shape.join is some(rule) { @used.add(rule) }
  if shape.kern is some(rule) { @used.add(rule) }
  if shape.form is :missing(character) {
    unseen = Missing { character, count: 0, first_at: shape.start }
    @missing.get_or_insert(character, unseen).count += 1
  }
}

// The most frequent come first, and ties stay in the order that they were met.
pub fn Findings.missing_characters(self) -> List<Missing> {
  @missing.values().sorted_by(missing => -missing.count)
}

// These are in the order that they were defined.
pub fn Findings.unused_rules(self, draft: Font) -> List<RuleId> {
  var unused = List<RuleId>()
  for rule: RuleId, _ in draft.rules {
    if not @used.has(rule) { unused.push(rule) }
  }

  unused
}
