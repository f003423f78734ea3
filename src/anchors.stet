// The points at which marks attach. A mark's own point goes on an anchor that has the same name.
import ./font { GlyphId, Offset, RuleId }

pub const max_height = 1000

pub type Height = Int where -max_height <= it <= max_height

// x is in font units from the glyph's origin, and y is in bands.
pub data Point { x: Offset, y: Height }

pub data NameId { number: Int }
pub data Mark { name: NameId, point: Point }
pub data Anchor { point: Point, rule: RuleId }

pub type Anchors {
  pub readonly rules: Map<(GlyphId, NameId), Anchor> = Map(),
  pub readonly names: Map<GlyphId, List<NameId>> = Map(),  // of each glyph's anchors
}
  claim every key: (GlyphId, NameId) {
    @rules.has(key) == (@names.get(key.0) is some(names) and names.has(key.1))
  }

pub fn Anchors.new() -> Anchors { Anchors {} }

pub fn Anchors.add(edit self, glyph: GlyphId, name: NameId, anchor: Anchor) {
  @rules[(glyph, name)] = anchor
  @names.get_or_insert(glyph, []).push(name)
}
