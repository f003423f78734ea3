// Rules that adjust the space between two glyphs. Each side of a rule is a glyph or a group.
import ./font { GlyphId, Offset, RuleId }

pub type Side = first | second
pub data GroupId { number: Int }
pub type Target = glyph(GlyphId) | group(GroupId)
pub data Kern { amount: Offset, rule: RuleId }

pub type Kerning {
  pub readonly rules: Map<(Target, Target), Kern> = Map(),

  // A glyph has at most one group for each side of a pair, so two group rules never compete.
  pub readonly groups: Map<(Side, GlyphId), GroupId> = Map(),
}

pub fn Kerning.new() -> Kerning { Kerning {} }

pub fn Kerning.add_rule(edit self, first: Target, second: Target, kern: Kern) {
  @rules[(first, second)] = kern
}

pub fn Kerning.add_member(edit self, side: Side, group: GroupId, glyph: GlyphId) {
  @groups[(side, glyph)] = group
}

// Finds the one rule that applies to a pair, which is the most specific.
pub fn Kerning.between(self, first: GlyphId, second: GlyphId) -> Kern? {
  @for_target(:glyph(first), second)
    else @for_target(:group(try @groups.get((:first, first))), second)
}

fn Kerning.for_target(self, first: Target, second: GlyphId) -> Kern? {
  @rules.get((first, :glyph(second)))
    else @rules.get((first, :group(try @groups.get((:second, second)))))
}
