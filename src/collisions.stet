// Finds shapes whose ink overlaps. A glyph's edge profile cuts it into horizontal bands, and says
// where its ink begins and ends in each.
import ./font { Font, GlyphId, Offset }
import ./layout { Shape }

// An overhang can reach past the next letter, so a shape is compared with this many before it.
const window_size = 16

// This is measured from the glyph's origin.
pub data Ink { from: Offset, to: Offset } where from < to

pub data Collision {
  first: GlyphId,
  second: GlyphId,
  start: Int,  // the start of the first shape
  depth: Int,
}

// Returns how far the second glyph has to move right to clear the bands in which it overlaps the
// first, when its origin is `distance` to the right. Ink that only touches doesn't overlap.
fn overlap(first: [Ink?], second: [Ink?], distance: Int) -> Int? {
  require first.size == second.size
  claim (result is none)
    == every band in 0..first.size { not meet(first[band], second[band], distance) }

  claim if result is some(depth) {
    depth > 0 and every band in 0..first.size {
      if meet(first[band], second[band], distance) {
        not meet(first[band], second[band], distance + depth)
      }
    }
  }

  var deepest: Int? = none
  for band in 0..first.size {
    left = first[band] else continue
    right = second[band] else continue
    if distance + right.from < left.to and left.from < distance + right.to {
      depth = left.to - (distance + right.from)
      deepest = max(depth, deepest else depth)
    }
  }

  deepest
}

// Whether two stretches of ink cover some unit together.
spec fn meet(first: Ink?, second: Ink?, distance: Int) -> Bool {
  (some(left), some(right)) = (first, second) else return false
  max(left.from, distance + right.from) < min(left.to, distance + right.to)
}

type Neighbor { glyph: GlyphId, start: Int, x: Int, ink_end: Int }

pub type Detector {
  window: Deque<Neighbor> = Deque(),  // the line's latest shapes that have ink, oldest first
}

pub fn Detector.new() -> Detector { Detector {} }

// Returns this shape's collisions with those before it.
pub fn Detector.feed(edit self, draft: Font, shape: Shape) -> List<Collision> {
  // Nobody knows how wide a missing character will be, so nothing collides across one.
  if shape.form is :newline | :missing(_) { @window.clear() }
  :glyph(glyph) = shape.form else return []
  profile = draft.glyphs[glyph].profile
  extent = extent_of(profile) else return []

  var found = List<Collision>()
  for neighbor in @window {
    if neighbor.ink_end <= shape.x + extent.from { continue }  // Most are too far away to look at.
    depth =
      overlap(draft.glyphs[neighbor.glyph].profile, profile, shape.x - neighbor.x) else continue
    found.push(Collision { first: neighbor.glyph, second: glyph, start: neighbor.start, depth })
  }

  if @window.size == window_size { _ = @window.pop_front() }
  @window.push_back(Neighbor {
    glyph,
    start: shape.start,
    x: shape.x,
    ink_end: shape.x + extent.to,
  })

  found
}

// The ink of all the bands together.
fn extent_of(profile: [Ink?]) -> Ink? {
  var extent: Ink? = none
  for band in profile {
    ink = band else continue
    so_far = extent else ink
    extent = Ink { from: min(so_far.from, ink.from), to: max(so_far.to, ink.to) }
  }

  extent
}
