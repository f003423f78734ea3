// Rules that adjust the space between two glyphs. Each side of a rule is a glyph or a group.
import ./font { GlyphId, Offset, RuleId }

pub type Side = first | second
pub data GroupId { number: Int }
pub type Target = glyph(GlyphId) | group(GroupId)
pub data Kern { amount: Offset, rule: RuleId }

pub type Kerning {
  pub readonly rules: Map<(Target, Target), Kern> = Map(),

  // A glyph has at most one group for each side of a pair, so two group rules never compete.
  pub readonly groups: Map<(Side, GlyphId), GroupId> = Map(),
}

pub fn Kerning.new() -> Kerning { Kerning {} }

pub fn Kerning.add_rule(edit self, first: Target, second: Target, kern: Kern) {
  @rules[(first, second)] = kern
}

pub fn Kerning.add_member(edit self, side: Side, group: GroupId, glyph: GlyphId) {
  @groups[(side, glyph)] = group
}

// Finds the one rule that applies to a pair, which is the most specific.
pub fn Kerning.between(self, first: GlyphId, second: GlyphId) -> Kern? {
  claim if @rules.get((:glyph(first), :glyph(second))) is some(pair_rule) { result == pair_rule }

  // A pair is kerned if any rule names its glyphs or their groups, and never by another rule.
  claim every (left, right), kern in @rules {
    if @covers(left, :first, first) and @covers(right, :second, second) {
      result is not none and (result == kern or @is_overridden(left, right, first, second))
    }
  }

  claim if result is some(found) {
    any (left, right), kern in @rules {
      @covers(left, :first, first) and @covers(right, :second, second) and found == kern
    }
  }

  @for_target(:glyph(first), second)
    else @for_target(:group(try @groups.get((:first, first))), second)
}

fn Kerning.for_target(self, first: Target, second: GlyphId) -> Kern? {
  @rules.get((first, :glyph(second)))
    else @rules.get((first, :group(try @groups.get((:second, second)))))
}

spec fn Kerning.covers(self, target: Target, side: Side, glyph: GlyphId) -> Bool {
  match target {
    :glyph(named) => named == glyph
    :group(group) => @groups.get((side, glyph)) == group
  }
}

// Whether some rule for this pair is more specific than the one for `left` and `right`.
spec fn Kerning.is_overridden(
  self,
  left: Target,
  right: Target,
  first: GlyphId,
  second: GlyphId,
) -> Bool {
  any (other_left, other_right), _ in @rules {
    @covers(other_left, :first, first)
      and @covers(other_right, :second, second)
      and specificity(other_left, other_right) > specificity(left, right)
  }
}

spec fn specificity(left: Target, right: Target) -> Int {
  (if left is :glyph(_) { 2 } else { 0 }) + (if right is :glyph(_) { 1 } else { 0 })
}
