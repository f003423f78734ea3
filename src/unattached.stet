// The marks that found no anchor, as a report counts them.
import ./font { GlyphId }
import ./layout { Base, Shape }
import ./tally { Fault }

pub data UnattachedPair { base: Base, mark: GlyphId }

// Its start is the mark's, and it has no depth.
pub type UnattachedMark = Fault<UnattachedPair>

// ## What the claims compare with

pub spec fn unattached_in(shapes: [Shape]) -> [UnattachedMark] {
  shapes.flat_map(shape => if_unattached(shape))
}

// This is empty unless the shape is an unattached mark.
spec fn if_unattached(shape: Shape) -> [UnattachedMark] {
  (:unattached(base), :glyph(mark)) = (shape.role, shape.form) else return []
  [UnattachedMark { pair: UnattachedPair { base, mark }, start: shape.start }]
}
