// Sets text in a font, by giving each cluster of characters a shape and a position.
import ./anchors { Mark }
import ./clustering
import ./font { Font, Form, Glyph, GlyphId, Offset, RuleId }
import ./hosts { Hosts, host_after }
import ./joins { Cluster }
import ./letters { ends_in_letter, letters_of }

// A mark is attached or unattached, and any other shape is plain. A plain shape is a spacing one,
// which later shapes are placed by, unless its form is :ignored.
pub type Role = plain | attached(anchor: RuleId, host_start: Int) | unattached(Base)

// A mark's base, as a report names it. All missing characters are alike there.
pub type Base = absent | glyph(GlyphId) | missing | carriage_return

pub data Shape {
  start: Int,     // how many characters of the text come before it
  size: Int,      // how many it stands for
  line: Int,      // from 1
  x: Int,         // its origin, in font units from the start of the line
  rise: Int = 0,  // how many bands it has moved up
  form: Form,
  join: RuleId?,
  kern: RuleId? = none,  // the rule that spaced it from the spacing shape before
  role: Role = :plain,
}

// Where the next shape goes if no rule moves it, and what it then follows on its line.
data Pen { line: Int, x: Int = 0, base: Base = :absent }

pub type Typesetter {
  pub readonly covered: Int = 0,  // how many characters have their shapes
  pen: Pen = Pen { line: 1 },
  hosts: Hosts = Hosts(),
  pub readonly shapes: ProofOnly<List<Shape>> = proof_only([]),  // all that it has returned
}
  claim @covered == end_of(@shapes.last())
  claim @hosts.shapes == @shapes and every shape in @shapes { shape.start < @covered }

pub fn Typesetter.new() -> Typesetter { Typesetter {} }

pub fn Typesetter.feed(edit self, draft: Font, clusters: [Cluster]) -> List<Shape> {
  proved require @is_for(draft)
  claim @is_for(draft)
  claim result.size == clusters.size and @shapes == old @shapes + result
  claim @covered == old @covered + clusters.sum(cluster => cluster.size)
  claim every i, shape in result {
    stands_for(draft, shape, clusters[i]) and follows(draft, old @shapes + result[..i], shape)
  }

  var shapes = List<Shape>()
  shapes.reserve(clusters.size)
  for cluster in clusters { shapes.push(@place(draft, cluster)) }
  shapes
}

fn Typesetter.place(edit self, draft: Font, cluster: Cluster) -> Shape {
  proved require @is_for(draft)
  claim @is_for(draft)
  claim @shapes == old @shapes + [result] and @covered == old @covered + cluster.size
  claim stands_for(draft, result, cluster) and follows(draft, old @shapes, result)

  var shape = @at_end_of_line(draft, cluster)
  if draft.mark_of(shape.form) is some(mark) {
    @attach(draft, mark, edit shape)
  } else {
    if @pen.base is :glyph(left) and draft.kern_between(:glyph(left), shape.form) is some(kern) {
      shape.x += kern.amount
      shape.kern = kern.rule
    }

    @pen.move_past(draft, shape)
  }

  @hosts.add(draft, shape)
  @covered += shape.size
  @shapes = proof_only(@shapes + [shape])
  shape
}

// Puts the mark's point on its anchor. If there is none, it stays where it is.
fn Typesetter.attach(self, draft: Font, mark: Mark, edit shape: Shape) {
  proved require @hosts.is_for(draft)

  if @hosts.latest_with(draft, mark.name) is some(host) {
    anchor = draft.anchors.rules[(host.glyph, mark.name)]
    shape.x = host.x + anchor.point.x - mark.point.x
    shape.rise = host.rise + anchor.point.y - mark.point.y
    shape.role = :attached(anchor.rule, host.start)
  } else {
    shape.role = :unattached(@pen.base)
  }
}

fn Pen.move_past(edit self, draft: Font, shape: Shape) {
  @x = shape.x + draft.width_of(shape.form)
  match shape.form {
    :glyph(id) => @base = :glyph(id)
    :missing(_) => @base = :missing
    :carriage_return => @base = :carriage_return
    :newline => self = Pen { line: @line + 1 }
    :ignored => {}  // It has no width, and kerning and marks carry on across it.
  }
}

// The cluster's shape, where it goes if no rule moves it.
fn Typesetter.at_end_of_line(self, draft: Font, cluster: Cluster) -> Shape {
  (form, join): (Form, RuleId?) = match cluster.content {
    :letter(letter) => (draft.form_of(letter), none)
    :joined(found) => (:glyph(found.glyph), found.rule)
    :ignored => (:ignored, none)
  }

  Shape { start: @covered, size: cluster.size, line: @pen.line, x: @pen.x, form, join }
}

// ## What the claims compare with

// Whether the pen and the hosts are right for the shapes so far, as this font draws them.
pub spec fn Typesetter.is_for(self, draft: Font) -> Bool {
  @hosts.is_for(draft)
    and @pen.line == line_after(spacing_shapes(@shapes).last())
    and is_end_of_line(draft, @shapes, @pen.base, @pen.x)
}

// Whether these are the shapes of these clusters, from the start of the text.
pub spec fn is_setting(draft: Font, clusters: [Cluster], shapes: [Shape]) -> Bool {
  shapes.size == clusters.size and every i, shape in shapes {
    stands_for(draft, shape, clusters[i]) and follows(draft, shapes[..i], shape)
  }
}

spec fn stands_for(draft: Font, shape: Shape, cluster: Cluster) -> Bool {
  shape.size == cluster.size and match cluster.content {
    :letter(letter) => shape.join is none and draft.draws(letter, shape.form)
    :joined(join) => shape.join == join.rule and shape.form == :glyph(join.glyph)
    :ignored => shape.join is none and shape.form is :ignored
  }
}

spec fn follows(draft: Font, earlier: [Shape], shape: Shape) -> Bool {
  previous = spacing_shapes(earlier).last()
  shape.start == end_of(earlier.last())
    and if draft.mark_of(shape.form) is some(mark) {
      shape.kern is none
        and shape.line == line_after(previous)
        and is_seated(draft, earlier, shape, mark)
    } else {
      shape.role is :plain and shape.rise == 0 and is_spaced_from(draft, previous, shape)
    }
}

pub spec fn spacing_shapes(shapes: [Shape]) -> [Shape] { shapes.filter(shape => is_spacing(shape)) }

pub spec fn is_spacing(shape: Shape) -> Bool { shape.role is :plain and shape.form is not :ignored }

// The base of a mark that comes after these shapes.
spec fn base_after(shapes: [Shape]) -> Shape? {
  last = try spacing_shapes(shapes).last()
  if last.form is :newline { none } else { last }
}

spec fn line_after(previous: Shape?) -> Int {
  left = previous else return 1
  if left.form is :newline { left.line + 1 } else { left.line }
}

// Whether a mark's point is on its host's anchor, or else it has no host and is unattached.
spec fn is_seated(draft: Font, earlier: [Shape], shape: Shape, mark: Mark) -> Bool {
  host = host_after(draft, earlier, mark.name) else return is_unattached(draft, earlier, shape)
  anchor = draft.anchors.rules.get((host.glyph, mark.name)) else return false
  shape.role == :attached(anchor.rule, host.start)
    and shape.x + mark.point.x == host.x + anchor.point.x
    and shape.rise + mark.point.y == host.rise + anchor.point.y
}

spec fn is_unattached(draft: Font, earlier: [Shape], shape: Shape) -> Bool {
  :unattached(named) = shape.role else return false
  shape.rise == 0 and is_end_of_line(draft, earlier, named, shape.x)
}

// Whether the last line of these shapes ends with this base, at this x.
spec fn is_end_of_line(draft: Font, shapes: [Shape], named: Base, x: Int) -> Bool {
  base = base_after(shapes) else return named is :absent and x == 0
  names_form(named, base.form) and x == base.x + draft.defined_width(base.form)
}

spec fn names_form(base: Base, form: Form) -> Bool {
  match base {
    :absent => false
    :glyph(id) => form == :glyph(id)
    :missing => form is :missing(_)
    :carriage_return => form is :carriage_return
  }
}

spec fn is_spaced_from(draft: Font, previous: Shape?, shape: Shape) -> Bool {
  left = previous else return shape.line == 1 and shape.x == 0 and shape.kern is none
  shape.kern == draft.kern_between(left.form, shape.form)?.rule
    and if left.form is :newline {
      shape.line == left.line + 1 and shape.x == 0
    } else {
      shape.line == left.line and shape.x == left.x + advance(draft, left.form, shape.form)
    }
}

spec fn advance(draft: Font, first: Form, second: Form) -> Int {
  draft.defined_width(first) + (draft.kern_between(first, second)?.amount else 0)
}

// Whether each character of the text is in exactly one shape, in order, and that shape shows it.
pub spec fn spells(draft: Font, shapes: [Shape], text: [Char]) -> Bool {
  end_of(shapes.last()) == text.size and every i, shape in shapes {
    shape.start == end_of(shapes.get(i - 1)) and shows(draft, shape, text)
  }
}

spec fn shows(draft: Font, shape: Shape, text: [Char]) -> Bool {
  end = shape.start + shape.size
  if not 0 <= shape.start < end <= text.size { return false }
  own = text[shape.start..end]
  letters = letters_of(draft, own)
  if letters.is_empty() { return shape.form is :ignored and shape.join is none }
  if not ends_in_letter(draft, own) { return false }
  rule = shape.join else return letters.size == 1 and draft.draws(letters[0], shape.form)
  join = draft.joins.rules.get(letters) else return false
  join.rule == rule and shape.form == :glyph(join.glyph)
}

pub spec fn end_of(last: Shape?) -> Int {
  if last is some(shape) { shape.start + shape.size } else { 0 }
}

pub proof fn setting_spells(draft: Font, clusters: [Cluster], shapes: [Shape], text: [Char]) {
  require is_setting(draft, clusters, shapes) and clustering.divides(draft, text, clusters)
  claim spells(draft, shapes, text)

  prove every i in 0..shapes.size {
    shapes[i].start == clusters[..i].sum(cluster => cluster.size)
  }
}

// Each spacing shape is placed by the one before it, whatever marks or ignored shapes are between.
pub proof fn spacing_skips_others(draft: Font, clusters: [Cluster], shapes: [Shape]) {
  require is_setting(draft, clusters, shapes)

  spec spacing = spacing_shapes(shapes)
  spec kept = spacing_clusters(draft, clusters)
  claim every i, shape in spacing { is_spaced_from(draft, spacing.get(i - 1), shape) }
  claim spacing.size == kept.size
  claim every i, shape in spacing { stands_for(draft, shape, kept[i]) }

  decreases shapes.size

  if not shapes.is_empty() {
    last = shapes.size - 1
    spacing_skips_others(draft, clusters[..last], shapes[..last])
  }
}

spec fn spacing_clusters(draft: Font, clusters: [Cluster]) -> [Cluster] {
  clusters.filter(cluster => not is_mark(draft, cluster) and not is_ignored(cluster))
}

pub spec fn is_ignored(cluster: Cluster) -> Bool { cluster.content is :ignored }

spec fn is_mark(draft: Font, cluster: Cluster) -> Bool {
  match cluster.content {
    :letter(letter) => draft.mark_of(draft.form_of(letter)) is not none
    :joined(join) => draft.marks.has(join.glyph)
    :ignored => false
  }
}

// Marks never move a letter. `bare` is how the same text is set if its marks are left out, along
// with any shapes of ignored characters.
pub proof fn marks_move_nothing(draft: Font, clusters: [Cluster], shapes: [Shape], bare: [Shape]) {
  require is_setting(draft, clusters, shapes)
  require is_setting(draft, spacing_clusters(draft, clusters), bare)

  spec spacing = spacing_shapes(shapes)
  claim spacing.size == bare.size and every i, shape in spacing { is_set_alike(shape, bare[i]) }

  kept = spacing_clusters(draft, clusters)
  spacing_skips_others(draft, clusters, shapes)
  spacing_skips_others(draft, kept, bare)
  prove spacing_shapes(bare) == bare
}

spec fn is_set_alike(one: Shape, other: Shape) -> Bool {
  one.form == other.form and one.line == other.line and one.x == other.x and one.kern == other.kern
}

// However many marks are stacked, an attached one's point is on the anchor that its line names.
pub proof fn point_is_on_anchor(draft: Font, clusters: [Cluster], shapes: [Shape], at: Int) {
  require is_setting(draft, clusters, shapes) and 0 <= at < shapes.size
  claim if shapes[at].role is :attached(_, _) {
    any host in shapes[..at] { is_on_anchor_of(draft, shapes[at], host) }
  }
}

spec fn is_on_anchor_of(draft: Font, shape: Shape, host: Shape) -> Bool {
  (:glyph(mark_glyph), :glyph(host_glyph)) = (shape.form, host.form) else return false
  mark = draft.marks.get(mark_glyph) else return false
  anchor = draft.anchors.rules.get((host_glyph, mark.name)) else return false
  shape.role == :attached(anchor.rule, host.start)
    and shape.x + mark.point.x == host.x + anchor.point.x
    and shape.rise + mark.point.y == host.rise + anchor.point.y
}

// A line's spacing shapes never drift, however many there are. spacing_skips_others shows that each
// is spaced from the one before it, as this requires.
pub proof fn positions_are_exact_sums(draft: Font, line: [Shape], count: Int) {
  require 0 <= count < line.size and line[0].x == 0
  require every i in 1..line.size {
    line[i - 1].form is not :newline and is_spaced_from(draft, line[i - 1], line[i])
  }

  claim line[count].x
    == range_list(0, count).sum(i => advance(draft, line[i].form, line[i + 1].form))
  decreases count

  if count > 0 { positions_are_exact_sums(draft, line, count - 1) }
}

// The claims leave nothing about a shape open.
pub proof fn only_one_setting(draft: Font, clusters: [Cluster], one: [Shape], other: [Shape]) {
  require is_setting(draft, clusters, one) and is_setting(draft, clusters, other)
  claim one == other
  decreases one.size

  if not one.is_empty() {
    last = one.size - 1
    only_one_setting(draft, clusters[..last], one[..last], other[..last])
  }
}

// Whatever else is in the font, and whatever marks are between them, a kerned pair is as far apart
// as its GLYPH and KERN lines say.
pub proof fn pair_is_spaced_as_defined(
  draft: Font,
  clusters: [Cluster],
  shapes: [Shape],
  first: Glyph,
  second: Glyph,
  amount: Offset,
) {
  require is_setting(draft, clusters, shapes)
  require not first.name.starts_with("@") and not second.name.starts_with("@")
  require draft.has(:glyph(first)) and draft.has(:kern(first.name, second.name, amount))

  spec spacing = spacing_shapes(shapes)
  claim every i in 1..spacing.size {
    if is_named(draft, spacing[i - 1], first.name) and is_named(draft, spacing[i], second.name) {
      spacing[i].x == spacing[i - 1].x + first.width + amount
    }
  }

  spacing_skips_others(draft, clusters, shapes)
}

spec fn is_named(draft: Font, shape: Shape, name: Text) -> Bool {
  shape.form is :glyph(id) and draft.glyphs.get(Int(id))?.name == name
}
