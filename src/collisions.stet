// Finds shapes whose ink overlaps. A glyph's edge profile cuts it into horizontal bands, and says
// where its ink begins and ends in each.
import ./font { Font, GlyphId, Offset }
import ./layout { Shape }
import ./tally { Fault }

// An overhang can reach past the next letter, so a shape is compared with this many before it.
const window_size = 16

// This is measured from the glyph's origin.
pub data Ink { from: Offset, to: Offset } where from < to

pub data CollidingPair { first: GlyphId, second: GlyphId }

// Its start is the first shape's.
pub type Collision = Fault<CollidingPair>

// Returns how far the second glyph has to move right to clear the bands in which it overlaps the
// first, when its origin is `distance` to the right and `rise` bands up. Ink that only touches
// doesn't overlap.
fn overlap(first: [Ink?], second: [Ink?], distance: Int, rise: Int) -> Int? {
  require first.size == second.size
  claim (result is none)
    == every band in 0..first.size { not meet(first[band], ink_in(second, band - rise), distance) }

  claim if result is some(depth) {
    depth > 0 and every band in 0..first.size {
      if meet(first[band], ink_in(second, band - rise), distance) {
        not meet(first[band], ink_in(second, band - rise), distance + depth)
      }
    }
  }

  claim (result else 0) == depth_in(first, second, distance, rise, first.size)

  var deepest: Int? = none
  for band in max(rise, 0)..first.size + min(rise, 0) {
    left = first[band] else continue
    right = second[band - rise] else continue
    if distance + right.from < left.to and left.from < distance + right.to {
      depth = left.to - (distance + right.from)
      deepest = max(depth, deepest else depth)
    }
  }

  deepest
}

type Neighbor { glyph: GlyphId, start: Int, x: Int, rise: Int, ink_end: Int }

pub type Detector {
  window: Deque<Neighbor> = Deque(),  // the line's latest shapes that have ink, oldest first
  pub readonly shapes: ProofOnly<List<Shape>> = proof_only([]),  // all that it has been fed
}

pub fn Detector.new() -> Detector { Detector {} }

// Returns this shape's collisions with those before it.
pub fn Detector.feed(edit self, draft: Font, shape: Shape) -> List<Collision> {
  proved require @is_for(draft)
  claim @is_for(draft) and @shapes == old @shapes + [shape]
  claim result == collisions_with(draft, old @shapes, shape)

  spec neighbors = neighbors_after(draft, @shapes)
  proof next_neighbors(draft, @shapes, shape)
  @shapes = proof_only(@shapes + [shape])

  // Nobody knows how wide a missing character will be, so nothing collides across one.
  if shape.form is :newline | :missing(_) { @window.clear() }
  :glyph(glyph) = shape.form else return []
  profile = draft.glyphs[glyph].profile
  extent = extent_of(profile) else return []

  var found = List<Collision>()
  for at, neighbor in @window {
    invariant found == neighbors[..at].flat_map(left => collision_of(draft, left, shape))

    prove describes(draft, neighbor, neighbors[at])
    if neighbor.ink_end <= shape.x + extent.from { continue }  // Most are too far away to look at.
    if shape.role is :attached(_, host_start) and host_start == neighbor.start { continue }
    bands = draft.glyphs[neighbor.glyph].profile
    depth = overlap(bands, profile, shape.x - neighbor.x, shape.rise - neighbor.rise) else continue
    pair = CollidingPair { first: neighbor.glyph, second: glyph }
    found.push(Collision { pair, start: neighbor.start, depth })
  }

  if @window.size == window_size { _ = @window.pop_front() }
  @window.push_back(Neighbor {
    glyph,
    start: shape.start,
    x: shape.x,
    rise: shape.rise,
    ink_end: shape.x + extent.to,
  })

  found
}

// The ink of all the bands together.
fn extent_of(profile: [Ink?]) -> Ink? {
  claim (result is not none) == profile.any(band => band is not none)
  claim every band in profile {
    if band is some(ink) {
      result is some(whole) and whole.from <= ink.from and ink.to <= whole.to
    }
  }

  var extent: Ink? = none
  for band in profile {
    ink = band else continue
    so_far = extent else ink
    extent = Ink { from: min(so_far.from, ink.from), to: max(so_far.to, ink.to) }
  }

  extent
}

// ## What the claims compare with

// Every collision among these shapes, in the order that they're met.
pub spec fn collisions_in(draft: Font, shapes: [Shape]) -> [Collision] {
  last = shapes.last() else return []
  earlier = shapes[..shapes.size - 1]
  collisions_in(draft, earlier) + collisions_with(draft, earlier, last)
}

pub spec fn collisions_with(draft: Font, earlier: [Shape], shape: Shape) -> [Collision] {
  neighbors_after(draft, earlier).flat_map(left => collision_of(draft, left, shape))
}

// The shapes that the next one is compared with. The 16 is README.md's, and not the code's.
pub spec fn neighbors_after(draft: Font, shapes: [Shape]) -> [Shape] {
  run = inked_run(draft, shapes)
  run[max(run.size - 16, 0)..]
}

// The shapes that have ink, since the last line feed or missing character.
pub spec fn inked_run(draft: Font, shapes: [Shape]) -> [Shape] {
  last = shapes.last() else return []
  if last.form is :newline | :missing(_) { return [] }
  earlier = inked_run(draft, shapes[..shapes.size - 1])
  if has_ink(draft, last) { earlier + [last] } else { earlier }
}

spec fn has_ink(draft: Font, shape: Shape) -> Bool {
  shape.form is :glyph(glyph) and profile_of(draft, glyph).any(band => band is not none)
}

spec fn profile_of(draft: Font, id: GlyphId) -> [Ink?] {
  glyph = draft.glyphs.get(Int(id)) else return []
  glyph.profile
}

// This is empty if the two don't collide.
pub spec fn collision_of(draft: Font, left: Shape, right: Shape) -> [Collision] {
  (:glyph(first), :glyph(second)) = (left.form, right.form) else return []
  if is_attached_to(right, left) { return [] }
  bands = profile_of(draft, first)
  rise = right.rise - left.rise
  depth = depth_in(bands, profile_of(draft, second), right.x - left.x, rise, bands.size)
  if depth == 0 { return [] }
  [Collision { pair: CollidingPair { first, second }, start: left.start, depth }]
}

pub spec fn is_attached_to(shape: Shape, host: Shape) -> Bool {
  shape.role is :attached(_, start) and start == host.start
}

// The deepest overlap in the first glyph's lowest `count` bands, or 0 if there is none.
spec fn depth_in(first: [Ink?], second: [Ink?], distance: Int, rise: Int, count: Int) -> Int {
  claim 0 <= result <= 4 * font.max_units
  claim (result == 0) == every band in 0..min(count, first.size) {
    not meet(first[band], ink_in(second, band - rise), distance)
  }

  decreases count

  if count <= 0 { return 0 }
  below = depth_in(first, second, distance, rise, count - 1)
  if count > first.size { return below }
  (some(left), some(right)) = (first[count - 1], ink_in(second, count - 1 - rise)) else return below
  if meet(left, right, distance) { max(below, left.to - distance - right.from) } else { below }
}

spec fn ink_in(profile: [Ink?], band: Int) -> Ink? {
  if 0 <= band < profile.size { profile[band] } else { none }
}

// Whether two stretches of ink cover some unit together.
spec fn meet(first: Ink?, second: Ink?, distance: Int) -> Bool {
  (some(left), some(right)) = (first, second) else return false
  max(left.from, distance + right.from) < min(left.to, distance + right.to)
}

// Whether the window holds the right shapes, as this font draws them.
pub spec fn Detector.is_for(self, draft: Font) -> Bool {
  neighbors = neighbors_after(draft, @shapes)
  @window.size == neighbors.size
    and every at in 0..neighbors.size { describes(draft, @window.items()[at], neighbors[at]) }
}

spec fn describes(draft: Font, neighbor: Neighbor, shape: Shape) -> Bool {
  shape.form == :glyph(neighbor.glyph)
    and shape.start == neighbor.start
    and shape.x == neighbor.x
    and shape.rise == neighbor.rise
    and every band in profile_of(draft, neighbor.glyph) {
      if band is some(ink) { shape.x + ink.to <= neighbor.ink_end }
    }
}

proof fn next_neighbors(draft: Font, shapes: [Shape], shape: Shape) {
  spec before = neighbors_after(draft, shapes)
  claim neighbors_after(draft, shapes + [shape])
    == if shape.form is :newline | :missing(_) {
      []
    } else if not has_ink(draft, shape) {
      before
    } else if before.size == 16 {
      before[1..] + [shape]
    } else {
      before + [shape]
    }
}

// Two glyphs side by side never overlap unnoticed, wherever they are in the text and however high,
// unless one is attached to the other.
pub proof fn adjacent_overlap_is_found(draft: Font, shapes: [Shape], at: Int, band: Int) {
  require 1 <= at < shapes.size

  spec left = shapes[at - 1]
  spec right = shapes[at]
  claim if (left.form, right.form) is (:glyph(first), :glyph(second)) {
    left_ink = ink_in(profile_of(draft, first), band - left.rise)
    right_ink = ink_in(profile_of(draft, second), band - right.rise)
    if meet(left_ink, right_ink, right.x - left.x) and not is_attached_to(right, left) {
      any one in collisions_in(draft, shapes) {
        one.pair == CollidingPair { first, second } and one.start == left.start
      }
    }
  }

  decreases shapes.size

  if at < shapes.size - 1 {
    adjacent_overlap_is_found(draft, shapes[..shapes.size - 1], at, band)
  }
}
