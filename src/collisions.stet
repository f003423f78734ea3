// Finds shapes whose ink overlaps. A glyph's edge profile cuts it into horizontal bands, and says
// where its ink begins and ends in each.
import ./font { Font, GlyphId, Offset }
import ./layout { Shape }

// An overhang can reach past the next letter, so a shape is compared with this many before it.
const window_size = 16

// This is measured from the glyph's origin.
pub data Ink { from: Offset, to: Offset } where from < to

pub data Collision {
  first: GlyphId,
  second: GlyphId,
  start: Int,  // the start of the first shape
  depth: Int,
}

// Returns how far the second glyph has to move right to clear the bands in which it overlaps the
// first, when its origin is `distance` to the right. Ink that only touches doesn't overlap.
fn overlap(first: [Ink?], second: [Ink?], distance: Int) -> Int? {
  require first.size == second.size
  claim (result is none)
    == every band in 0..first.size { not meet(first[band], second[band], distance) }

  claim if result is some(depth) {
    depth > 0 and every band in 0..first.size {
      if meet(first[band], second[band], distance) {
        not meet(first[band], second[band], distance + depth)
      }
    }
  }

  claim (result else 0) == depth_in(first, second, distance, first.size)

  var deepest: Int? = none
  for band in 0..first.size {
    left = first[band] else continue
    right = second[band] else continue
    if distance + right.from < left.to and left.from < distance + right.to {
      depth = left.to - (distance + right.from)
      deepest = max(depth, deepest else depth)
    }
  }

  deepest
}

type Neighbor { glyph: GlyphId, start: Int, x: Int, ink_end: Int }

pub type Detector {
  window: Deque<Neighbor> = Deque(),  // the line's latest shapes that have ink, oldest first
  pub readonly shapes: ProofOnly<List<Shape>> = proof_only([]),  // all that it has been fed
}

pub fn Detector.new() -> Detector { Detector {} }

// Returns this shape's collisions with those before it.
pub fn Detector.feed(edit self, draft: Font, shape: Shape) -> List<Collision> {
  proved require @is_for(draft)
  claim @is_for(draft) and @shapes == old @shapes + [shape]
  claim result == collisions_with(draft, old @shapes, shape)

  spec neighbors = neighbors_after(draft, @shapes)
  proof next_neighbors(draft, @shapes, shape)
  @shapes = proof_only(@shapes + [shape])

  // Nobody knows how wide a missing character will be, so nothing collides across one.
  if shape.form is :newline | :missing(_) { @window.clear() }
  :glyph(glyph) = shape.form else return []
  profile = draft.glyphs[glyph].profile
  extent = extent_of(profile) else return []

  var found = List<Collision>()
  for at, neighbor in @window {
    invariant found == neighbors[..at].flat_map(left => collision_of(draft, left, shape))

    prove describes(draft, neighbor, neighbors[at])
    if neighbor.ink_end <= shape.x + extent.from { continue }  // Most are too far away to look at.
    depth =
      overlap(draft.glyphs[neighbor.glyph].profile, profile, shape.x - neighbor.x) else continue
    found.push(Collision { first: neighbor.glyph, second: glyph, start: neighbor.start, depth })
  }

  if @window.size == window_size { _ = @window.pop_front() }
  @window.push_back(Neighbor {
    glyph,
    start: shape.start,
    x: shape.x,
    ink_end: shape.x + extent.to,
  })

  found
}

// The ink of all the bands together.
fn extent_of(profile: [Ink?]) -> Ink? {
  claim (result is not none) == profile.any(band => band is not none)
  claim every band in profile {
    if band is some(ink) {
      result is some(whole) and whole.from <= ink.from and ink.to <= whole.to
    }
  }

  var extent: Ink? = none
  for band in profile {
    ink = band else continue
    so_far = extent else ink
    extent = Ink { from: min(so_far.from, ink.from), to: max(so_far.to, ink.to) }
  }

  extent
}

// ## What the claims compare with

// Every collision among these shapes, in the order that they're met.
pub spec fn collisions_in(draft: Font, shapes: [Shape]) -> [Collision] {
  last = shapes.last() else return []
  earlier = shapes[..shapes.size - 1]
  collisions_in(draft, earlier) + collisions_with(draft, earlier, last)
}

pub spec fn collisions_with(draft: Font, earlier: [Shape], shape: Shape) -> [Collision] {
  neighbors_after(draft, earlier).flat_map(left => collision_of(draft, left, shape))
}

// The shapes that the next one is compared with. The 16 is NOTES.md's, and not the code's.
spec fn neighbors_after(draft: Font, shapes: [Shape]) -> [Shape] {
  run = inked_run(draft, shapes)
  run[max(run.size - 16, 0)..]
}

// The shapes that have ink, since the last line feed or missing character.
spec fn inked_run(draft: Font, shapes: [Shape]) -> [Shape] {
  last = shapes.last() else return []
  if last.form is :newline | :missing(_) { return [] }
  earlier = inked_run(draft, shapes[..shapes.size - 1])
  if has_ink(draft, last) { earlier + [last] } else { earlier }
}

spec fn has_ink(draft: Font, shape: Shape) -> Bool {
  shape.form is :glyph(glyph) and profile_of(draft, glyph).any(band => band is not none)
}

spec fn profile_of(draft: Font, id: GlyphId) -> [Ink?] {
  glyph = draft.glyphs.get(Int(id)) else return []
  glyph.profile
}

// This is empty if the two don't collide.
spec fn collision_of(draft: Font, left: Shape, right: Shape) -> [Collision] {
  (:glyph(first), :glyph(second)) = (left.form, right.form) else return []
  bands = profile_of(draft, first)
  depth = depth_in(bands, profile_of(draft, second), right.x - left.x, bands.size)
  if depth == 0 { [] } else { [Collision { first, second, start: left.start, depth }] }
}

// The deepest overlap in the lowest `count` bands, or 0 if there is none.
spec fn depth_in(first: [Ink?], second: [Ink?], distance: Int, count: Int) -> Int {
  claim 0 <= result <= 4 * font.max_units
  claim (result == 0) == every band in 0..min(count, min(first.size, second.size)) {
    not meet(first[band], second[band], distance)
  }

  decreases count

  if count <= 0 { return 0 }
  below = depth_in(first, second, distance, count - 1)
  if count > first.size or count > second.size { return below }
  (some(left), some(right)) = (first[count - 1], second[count - 1]) else return below
  if meet(left, right, distance) { max(below, left.to - distance - right.from) } else { below }
}

// Whether two stretches of ink cover some unit together.
spec fn meet(first: Ink?, second: Ink?, distance: Int) -> Bool {
  (some(left), some(right)) = (first, second) else return false
  max(left.from, distance + right.from) < min(left.to, distance + right.to)
}

// Whether the window holds the right shapes, as this font draws them.
pub spec fn Detector.is_for(self, draft: Font) -> Bool {
  neighbors = neighbors_after(draft, @shapes)
  @window.size == neighbors.size
    and every at in 0..neighbors.size { describes(draft, @window.items()[at], neighbors[at]) }
}

spec fn describes(draft: Font, neighbor: Neighbor, shape: Shape) -> Bool {
  shape.form == :glyph(neighbor.glyph)
    and shape.start == neighbor.start
    and shape.x == neighbor.x
    and every band in profile_of(draft, neighbor.glyph) {
      if band is some(ink) { shape.x + ink.to <= neighbor.ink_end }
    }
}

proof fn next_neighbors(draft: Font, shapes: [Shape], shape: Shape) {
  spec before = neighbors_after(draft, shapes)
  claim neighbors_after(draft, shapes + [shape])
    == if shape.form is :newline | :missing(_) {
      []
    } else if not has_ink(draft, shape) {
      before
    } else if before.size == 16 {
      before[1..] + [shape]
    } else {
      before + [shape]
    }
}

// Two glyphs side by side never overlap unnoticed, wherever they are in the text.
pub proof fn adjacent_overlap_is_found(draft: Font, shapes: [Shape], at: Int, band: Int) {
  require 1 <= at < shapes.size

  spec left = shapes[at - 1]
  spec right = shapes[at]
  claim if (left.form, right.form) is (:glyph(first), :glyph(second)) {
    if meet(ink_of(draft, first, band), ink_of(draft, second, band), right.x - left.x) {
      any one in collisions_in(draft, shapes) {
        one.first == first and one.second == second and one.start == left.start
      }
    }
  }

  decreases shapes.size

  if at < shapes.size - 1 {
    adjacent_overlap_is_found(draft, shapes[..shapes.size - 1], at, band)
  }
}

spec fn ink_of(draft: Font, glyph: GlyphId, band: Int) -> Ink? {
  profile = profile_of(draft, glyph)
  if 0 <= band < profile.size { profile[band] } else { none }
}
