// Finds a mark's host, which is the shape that it attaches to. That's the latest with an anchor of
// the right name, among its base and all the marks since.
import ./anchors { NameId }
import ./font { Font, GlyphId }
import ./layout { Shape, is_spacing }

// Each shape is filed under the names of its anchors, unless it has more than this many. The quota
// leaves room for only 510 such glyphs, so neither filing a shape nor finding one is ever slow.
const max_filed_names = 256

pub data Host { glyph: GlyphId, start: Int, x: Int, rise: Int }

// Only the latest shape is kept for each key, so a run of marks can be any length.
pub type Hosts {
  by_name: Map<NameId, Host> = Map(),
  by_glyph: Map<GlyphId, Host> = Map(),  // those with too many anchors to file by name
  pub readonly shapes: ProofOnly<List<Shape>> = proof_only([]),  // all that have been added
}
  claim every glyph, host in @by_glyph { host.glyph == glyph }
  claim if @shapes.is_empty() { @by_name.is_empty() and @by_glyph.is_empty() }

pub fn Hosts.new() -> Hosts { Hosts {} }

pub inline fn Hosts.add(edit self, draft: Font, shape: Shape) {
  proved require @is_for(draft) and every earlier in @shapes { earlier.start < shape.start }
  claim @is_for(draft) and @shapes == old @shapes + [shape]

  spec before = self
  @shapes = proof_only(@shapes + [shape])
  if draft.anchors.rules.is_empty() { return }  // A font without anchors shouldn't pay for them.
  if shape.role is :plain and shape.form is not :ignored {
    @by_name.clear()
    @by_glyph.clear()
  }

  :glyph(glyph) = shape.form else return
  names = draft.anchors.names.get(glyph) else return
  host = Host { glyph, start: shape.start, x: shape.x, rise: shape.rise }
  if names.size > max_filed_names {
    @by_glyph[glyph] = host
  } else {
    spec filed = @by_name
    for at, name in names {
      invariant every key: NameId {
        @by_name.get(key) == if names[..at].has(key) { host } else { filed.get(key) }
      }

      @by_name[name] = host
    }

    prove every name: NameId { @offers(draft, name, host_after(draft, @shapes, name)) } by {
      prove before.offers(draft, name, host_after(draft, before.shapes, name))
      prove names.has(name) == draft.anchors.rules.has((glyph, name))
      cases names.has(name)
    }
  }
}

pub fn Hosts.latest_with(self, draft: Font, name: NameId) -> Host? {
  proved require @is_for(draft)
  claim result == host_after(draft, @shapes, name)

  var latest = @by_name.get(name)
  spec wanted = host_after(draft, @shapes, name)
  prove @offers(draft, name, wanted)
  for _, host in @by_glyph {
    invariant if latest is some(found) { is_or_follows(wanted, found) }
    invariant if wanted is some(best) {
      latest == best or (@by_glyph.get(best.glyph) == best and _rest.has(best.glyph))
    }

    if latest is some(other) and other.start > host.start { continue }
    if draft.anchors.rules.has((host.glyph, name)) { latest = host }
  }

  latest
}

// ## What the claims compare with

// The host of a mark that comes after these shapes.
pub spec fn host_after(draft: Font, shapes: [Shape], name: NameId) -> Host? {
  claim if result is some(host) {
    draft.anchors.rules.has((host.glyph, name)) and any shape in shapes { host.stands_for(shape) }
  }

  last = try shapes.last()
  if last.form is :glyph(glyph) and draft.anchors.rules.has((glyph, name)) {
    return Host { glyph, start: last.start, x: last.x, rise: last.rise }
  }

  if is_spacing(last) { none } else { host_after(draft, shapes[..shapes.size - 1], name) }
}

pub spec fn Host.stands_for(self, shape: Shape) -> Bool {
  shape.form == :glyph(@glyph) and shape.start == @start and shape.x == @x and shape.rise == @rise
}

// Whether the right host is kept for each name, and is later than any other with that anchor.
pub spec fn Hosts.is_for(self, draft: Font) -> Bool {
  every name: NameId { @offers(draft, name, host_after(draft, @shapes, name)) }
}

spec fn Hosts.offers(self, draft: Font, name: NameId, wanted: Host?) -> Bool {
  is_kept = if wanted is some(host) {
    @by_name.get(name) == host or @by_glyph.get(host.glyph) == host
  }

  beats_filed = if @by_name.get(name) is some(other) { is_or_follows(wanted, other) }
  beats_rest = every _, other in @by_glyph {
    if draft.anchors.rules.has((other.glyph, name)) { is_or_follows(wanted, other) }
  }

  is_kept and beats_filed and beats_rest
}

spec fn is_or_follows(wanted: Host?, other: Host) -> Bool {
  wanted is some(host) and (host == other or host.start > other.start)
}
