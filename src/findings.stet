// What a proof has found so far, which each flush reports.
import ./collisions { Collision }
import ./font { Font, GlyphId, RuleId }
import ./layout { Shape }
import ./rejection { Rejection }

const max_colliding_pairs = 262_144  // This quota bounds a connection's memory.

pub data Missing {
  character: Char,
  count: Int,
  first_at: Int,  // the start of its first shape
}

pub data CollidingPair {
  first: GlyphId,
  second: GlyphId,
  count: Int,
  first_at: Int,
  worst_depth: Int,
}

pub type Findings {
  used: Set<RuleId> = Set(),
  missing: Map<Char, Missing> = Map(),
  pairs: Map<(GlyphId, GlyphId), CollidingPair> = Map(),
  has_too_many_pairs: Bool = false,
}

pub fn Findings.new() -> Findings { Findings {} }

pub fn Findings.add_shape(edit self, shape: Shape) {
  if shape.join is some(rule) { @used.add(rule) }
  if shape.kern is some(rule) { @used.add(rule) }
  if shape.form is :missing(character) {
    unseen = Missing { character, count: 0, first_at: shape.start }
    @missing.get_or_insert(character, unseen).count += 1
  }
}

pub fn Findings.add_collision(edit self, collision: Collision) {
  Collision { first, second, start, depth } = collision
  if @pairs.size >= max_colliding_pairs and not @pairs.has((first, second)) {
    @has_too_many_pairs = true
    return
  }

  unseen = CollidingPair { first, second, count: 0, first_at: start, worst_depth: depth }
  edit pair = @pairs.get_or_insert((first, second), unseen)
  pair.count += 1
  pair.worst_depth = max(pair.worst_depth, depth)
}

// Ties stay in the order that they were met. This fails if some pair went uncounted, since that may
// have been the most frequent.
pub fn Findings.most_frequent_collisions(self, max_count: u32) -> List<CollidingPair> {
  if @has_too_many_pairs {
    fail Rejection(:too_many_collisions, "more than {max_colliding_pairs} different pairs collide")
  }

  var ranked = @pairs.values()
  ranked.sort_by(pair => -pair.count)
  ranked.truncate(max_count)
  ranked
}

// The most frequent come first, and ties stay in the order that they were met.
pub fn Findings.missing_characters(self) -> List<Missing> {
  @missing.values().sorted_by(missing => -missing.count)
}

// These are in the order that they were defined.
pub fn Findings.unused_rules(self, draft: Font) -> List<RuleId> {
  var unused = List<RuleId>()
  for rule: RuleId, _ in draft.rules {
    if not @used.has(rule) { unused.push(rule) }
  }

  unused
}
