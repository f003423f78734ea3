// Proves that ignored characters change nothing but places and sizes. Throughout, `bare` is what
// comes of the same text without them.
import ./anchors { NameId }
import ./clustering {
  clusters_of_all, clusters_of_passage, differ_only_in_size, opening_cluster, whole_text,
}
import ./collisions {
  Collision, collision_of, collisions_in, collisions_with, inked_run, is_attached_to,
  neighbors_after,
}
import ./findings { has_applied }
import ./font { Font, RuleId }
import ./hosts { host_after }
import ./joins { Cluster }
import ./layout { Shape, is_ignored, is_setting, spacing_shapes }
import ./letters { letters_of, span_cuts }
import ./unattached { UnattachedMark, unattached_in }

// ## Joins

spec fn visible_clusters(clusters: [Cluster]) -> [Cluster] {
  clusters.filter(cluster => not is_ignored(cluster))
}

pub spec fn strips(draft: Font, passages: [List<Char>], bare: [List<Char>]) -> Bool {
  passages.size == bare.size
    and every i, passage in passages { bare[i] == letters_of(draft, passage) }
}

pub proof fn passages_join_alike(draft: Font, passages: [List<Char>], bare: [List<Char>]) {
  require strips(draft, passages, bare) and whole_text(passages).size <= Int.max_value()
  claim differ_only_in_size(
    visible_clusters(clusters_of_all(draft, passages)),
    clusters_of_all(draft, bare),
  )
  decreases passages.size

  if not passages.is_empty() {
    last = passages.size - 1
    passages_join_alike(draft, passages[..last], bare[..last])
    text_joins_alike(draft, passages[last])
  }
}

proof fn text_joins_alike(draft: Font, text: [Char]) {
  require text.size <= Int.max_value()

  spec bare = letters_of(draft, text)
  claim differ_only_in_size(
    visible_clusters(clusters_of_passage(draft, text)),
    clusters_of_passage(draft, bare),
  )

  decreases text.size

  if not bare.is_empty() {
    joined = draft.joins.longest(bare, bare.size)
    span_cuts(draft, text, joined.size)
    prove letters_of(draft, bare) == bare
    prove opening_cluster(draft, bare) == joined
    prove not is_ignored(opening_cluster(draft, text))
    text_joins_alike(draft, text[opening_cluster(draft, text).size..])
  }
}

// ## Positions

pub spec fn visible(shapes: [Shape]) -> [Shape] {
  shapes.filter(shape => shape.form is not :ignored)
}

spec fn is_alike(one: Shape, other: Shape) -> Bool {
  has_same_role = if one.role is :attached(anchor, _) {
    other.role is :attached(same, _) and same == anchor
  } else {
    one.role == other.role
  }

  has_same_role and other == Shape { ..one, start: other.start, size: other.size, role: other.role }
}

pub spec fn are_alike(shapes: [Shape], bare: [Shape]) -> Bool {
  shapes.size == bare.size and every i, shape in shapes { is_alike(shape, bare[i]) }
}

// Whether two marks are attached to the same one of their earlier shapes, if to any.
spec fn has_same_host(shapes: [Shape], mark: Shape, bare: [Shape], bare_mark: Shape) -> Bool {
  shapes.size == bare.size and every i, shape in shapes {
    is_attached_to(mark, shape) == is_attached_to(bare_mark, bare[i])
  }
}

spec fn have_same_hosts(shapes: [Shape], bare: [Shape]) -> Bool {
  shapes.size == bare.size
    and every i, shape in shapes { has_same_host(shapes[..i], shape, bare[..i], bare[i]) }
}

spec fn are_in_order(shapes: [Shape]) -> Bool {
  every j, later in shapes {
    every i in 0..j { shapes[i].start < later.start }
  }
}

// Nothing that places a later shape, or is reported, sees a shape of ignored characters.
proof fn only_visible_count(draft: Font, clusters: [Cluster], shapes: [Shape]) {
  require is_setting(draft, clusters, shapes)

  spec shown = visible(shapes)
  claim spacing_shapes(shown) == spacing_shapes(shapes)
  claim every name: NameId {
    host_after(draft, shown, name) == host_after(draft, shapes, name)
  }

  claim inked_run(draft, shown) == inked_run(draft, shapes)
  claim collisions_in(draft, shown) == collisions_in(draft, shapes)
  claim unattached_in(shown) == unattached_in(shapes) and missing_in(shown) == missing_in(shapes)

  decreases shapes.size

  if not shapes.is_empty() {
    last = shapes.size - 1
    only_visible_count(draft, clusters[..last], shapes[..last])
    prove shown
      == visible(shapes[..last]) + if shapes[last].form is :ignored { [] } else { [shapes[last]] }
  }
}

proof fn starts_rise(draft: Font, clusters: [Cluster], shapes: [Shape]) {
  require is_setting(draft, clusters, shapes)
  claim are_in_order(shapes) and are_in_order(visible(shapes))
  claim every shape in shapes { shape.start < layout.end_of(shapes.last()) }
  decreases shapes.size

  if not shapes.is_empty() {
    last = shapes.size - 1
    starts_rise(draft, clusters[..last], shapes[..last])
  }
}

proof fn bases_are_alike(shapes: [Shape], bare: [Shape]) {
  require are_alike(shapes, bare)
  claim are_alike(spacing_shapes(shapes), spacing_shapes(bare))
  decreases shapes.size

  if not shapes.is_empty() {
    last = shapes.size - 1
    bases_are_alike(shapes[..last], bare[..last])
  }
}

proof fn hosts_are_alike(draft: Font, shapes: [Shape], bare: [Shape], name: NameId) {
  require are_alike(shapes, bare)

  claim if host_after(draft, shapes, name) is some(host) {
    host_after(draft, bare, name) is some(bare_host)
      and any i in 0..shapes.size { host.stands_for(shapes[i]) and bare_host.stands_for(bare[i]) }
  } else {
    host_after(draft, bare, name) is none
  }

  decreases shapes.size

  if not shapes.is_empty() {
    last = shapes.size - 1
    hosts_are_alike(draft, shapes[..last], bare[..last], name)
  }
}

pub proof fn settings_are_alike(
  draft: Font,
  clusters: [Cluster],
  shapes: [Shape],
  bare_clusters: [Cluster],
  bare: [Shape],
) {
  require is_setting(draft, clusters, shapes) and is_setting(draft, bare_clusters, bare)
  require differ_only_in_size(visible_clusters(clusters), bare_clusters)
  claim are_alike(visible(shapes), bare) and have_same_hosts(visible(shapes), bare)
  decreases shapes.size

  if shapes.is_empty() { return }
  last = shapes.size - 1
  earlier = visible(shapes[..last])
  if is_ignored(clusters[last]) {
    settings_are_alike(draft, clusters[..last], shapes[..last], bare_clusters, bare)
    return
  }

  end = bare.size - 1
  settings_are_alike(draft, clusters[..last], shapes[..last], bare_clusters[..end], bare[..end])
  prove shapes[last].form == bare[end].form and shapes[last].join == bare[end].join
  prove is_alike(shapes[last], bare[end])
      and has_same_host(earlier, shapes[last], bare[..end], bare[end]) by {
    only_visible_count(draft, clusters[..last], shapes[..last])
    bases_are_alike(earlier, bare[..end])
    if draft.mark_of(shapes[last].form) is some(mark) {
      starts_rise(draft, clusters[..last], shapes[..last])
      starts_rise(draft, bare_clusters[..end], bare[..end])
      hosts_are_alike(draft, earlier, bare[..end], mark.name)
    }
  }
}

// ## Reports

// Whether all that a report counts is the same and comes in the same order, apart from its places.
pub spec fn have_same_findings(draft: Font, shapes: [Shape], bare: [Shape]) -> Bool {
  missing_in(shapes) == missing_in(bare)
    and unplaced_marks(unattached_in(shapes)) == unplaced_marks(unattached_in(bare))
    and unplaced(collisions_in(draft, shapes)) == unplaced(collisions_in(draft, bare))
    and every rule: RuleId { has_applied(shapes, rule) == has_applied(bare, rule) }
}

spec fn missing_in(shapes: [Shape]) -> [Char] {
  shapes.flat_map(shape => if shape.form is :missing(character) { [character] } else { [] })
}

spec fn unplaced_marks(marks: [UnattachedMark]) -> [UnattachedMark] {
  marks.map(mark => UnattachedMark { ..mark, start: 0 })
}

spec fn unplaced(all: [Collision]) -> [Collision] { all.map(one => Collision { ..one, start: 0 }) }

pub proof fn findings_are_the_same(
  draft: Font,
  clusters: [Cluster],
  shapes: [Shape],
  bare: [Shape],
) {
  require is_setting(draft, clusters, shapes)
  require are_alike(visible(shapes), bare) and have_same_hosts(visible(shapes), bare)
  claim have_same_findings(draft, shapes, bare)

  only_visible_count(draft, clusters, shapes)
  prove every rule: RuleId {
    has_applied(visible(shapes), rule) == has_applied(shapes, rule)
  }

  alike_find_the_same(draft, visible(shapes), bare)
}

proof fn alike_find_the_same(draft: Font, shapes: [Shape], bare: [Shape]) {
  require are_alike(shapes, bare) and have_same_hosts(shapes, bare)
  claim have_same_findings(draft, shapes, bare)
  decreases shapes.size

  if not shapes.is_empty() {
    last = shapes.size - 1
    alike_find_the_same(draft, shapes[..last], bare[..last])
    prove unplaced(collisions_with(draft, shapes[..last], shapes[last]))
        == unplaced(collisions_with(draft, bare[..last], bare[last])) by {
      runs_are_alike(draft, shapes[..last], shapes[last], bare[..last], bare[last])
      neighbors = neighbors_after(draft, shapes[..last])
      collide_alike(
        draft,
        neighbors,
        shapes[last],
        neighbors_after(draft, bare[..last]),
        bare[last],
      )
    }
  }
}

proof fn runs_are_alike(
  draft: Font,
  shapes: [Shape],
  next: Shape,
  bare: [Shape],
  bare_next: Shape,
) {
  require are_alike(shapes, bare) and has_same_host(shapes, next, bare, bare_next)
  claim are_alike(inked_run(draft, shapes), inked_run(draft, bare))
  claim has_same_host(inked_run(draft, shapes), next, inked_run(draft, bare), bare_next)
  decreases shapes.size

  if not shapes.is_empty() {
    last = shapes.size - 1
    runs_are_alike(draft, shapes[..last], next, bare[..last], bare_next)
  }
}

proof fn collide_alike(draft: Font, shapes: [Shape], next: Shape, bare: [Shape], bare_next: Shape) {
  require are_alike(shapes, bare) and has_same_host(shapes, next, bare, bare_next)
  require is_alike(next, bare_next)
  claim unplaced(shapes.flat_map(left => collision_of(draft, left, next)))
    == unplaced(bare.flat_map(left => collision_of(draft, left, bare_next)))
  decreases shapes.size

  if not shapes.is_empty() {
    last = shapes.size - 1
    collide_alike(draft, shapes[..last], next, bare[..last], bare_next)
  }
}
