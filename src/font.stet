// A draft font, which a designer builds up one definition at a time.
import ./anchors { Anchor, Anchors, Mark, NameId, Point }
import ./collisions { Ink }
import ./joins { Join, Joins }
import ./kerning { GroupId, Kern, Kerning, Side, Target }
import ./errors { ErrorReply }
import ./spelling { spell }

// These quotas bound a connection's memory.
const max_glyphs = 65_536
const max_characters = 131_072
const max_joins = 32_768
const max_kerns = 262_144
const max_anchors = 131_072
const max_ignored = 1024

pub const max_units = 1_000_000

pub type Width = Int where 0 <= it <= max_units
pub type Offset = Int where -max_units <= it <= max_units
pub type GlyphId = index of Font.glyphs
pub type RuleId = index of Font.rules

pub data Glyph {
  name: Text,
  width: Width,
  profile: List<Ink?> = [],  // its bands from the bottom up, or nothing if it has no ink
}

pub type RuleKind = join | kern | anchor

// A rule is named after what it matches, as in f,f,i or T,@round or A,top.
pub data Rule { kind: RuleKind, name: Text }

// What a shape is drawn as.
pub type Form = glyph(GlyphId) | missing(Char) | newline | carriage_return | ignored

pub type Definition =
  | glyph(Glyph)
  | character(character: Char, glyph: Text)
  | join(letters: List<Char>, glyph: Text)
  | group(side: Side, name: Text, members: List<Text>)  // A group's name begins with @.
  | kern(first: Text, second: Text, amount: Offset)
  | mark(glyph: Text, name: Text, point: Point)
  | anchor(glyph: Text, name: Text, point: Point)
  | ignore(Char)

pub type Font {
  pub readonly glyphs: List<Glyph> = [],
  glyph_ids: Map<Text, GlyphId> = Map(),
  band_count: Int? = none,  // set by the first profile
  characters: Map<Char, GlyphId> = Map(),
  pub readonly rules: List<Rule> = [],
  pub readonly joins: Joins = Joins(),
  group_ids: Map<(Side, Text), GroupId> = Map(),
  pub readonly kerning: Kerning = Kerning(),
  name_ids: Map<Text, NameId> = Map(),  // for the names of anchors and of marks' points
  pub readonly marks: Map<GlyphId, Mark> = Map(),
  pub readonly anchors: Anchors = Anchors(),
  pub readonly ignored: Set<Char> = Set(),
}
  // A name finds the one glyph that has it.
  claim every name, id in @glyph_ids { @glyphs.get(Int(id))?.name == name }
  claim every at, glyph in @glyphs { @glyph_ids.get(glyph.name) is some(id) and Int(id) == at }

  // Every profile has that many bands, and there's no count until there's a profile.
  claim every glyph in @glyphs {
    glyph.profile.is_empty() or @band_count == glyph.profile.size
  }
  claim @band_count is none or any glyph in @glyphs { not glyph.profile.is_empty() }

  // No two groups are taken for each other, and nor are two names of points.
  claim every at, entry in @group_ids.entry_list() { entry.value.number == at }
  claim every at, entry in @name_ids.entry_list() { entry.value.number == at }

pub fn Font.new() -> Font {
  claim result.is_blank()

  Font {}
}

// The form of a character that's neither joined nor ignored.
pub fn Font.form_of(self, character: Char) -> Form {
  claim @draws(character, result)

  match character {
    '\n' => :newline
    '\r' => :carriage_return
    else => if @characters.get(character) is some(id) { :glyph(id) } else { :missing(character) }
  }
}

pub fn Font.width_of(self, form: Form) -> Width {
  claim result == @defined_width(form)

  match form {
    :glyph(id) => @glyphs[id].width
    :missing(_) => if @glyph_ids.get(".notdef") is some(id) { @glyphs[id].width } else { 0 }
    :newline | :carriage_return | :ignored => 0
  }
}

pub fn Font.mark_of(self, form: Form) -> Mark? {
  claim result == if form is :glyph(glyph) { @marks.get(glyph) } else { none }

  :glyph(id) = form else return none
  @marks.get(id)
}

pub fn Font.kern_between(self, first: Form, second: Form) -> Kern? {
  claim result
    == if (first, second) is (:glyph(left), :glyph(right)) {
      @kerning.between(left, right)
    } else {
      none
    }

  (:glyph(first_id), :glyph(second_id)) = (first, second) else return none
  @kerning.between(first_id, second_id)
}

// ## Definitions

pub fn Font.define(edit self, take definition: Definition) {
  // An accepted definition is kept for good, and a refused one changes nothing.
  claim if succeeds { @has(definition) } else { identical(self, old self) }
  claim every earlier: Definition {
    if (old self).has(earlier) { @has(earlier) }
  }

  // It adds nothing that it doesn't name, and a report's list of rules has each rule once.
  claim adds_only(old self, self, definition)
  claim if succeeds { lists_rule(old self, self, definition) }

  // A valid definition is always accepted.
  claim succeeds == (old self).allows(definition)

  // A rule for two glyphs takes effect at once, whatever rules their groups have.
  claim if succeeds and old definition is :kern(first, second, amount) {
    if not first.starts_with("@") and not second.starts_with("@") {
      @glyph_ids.get(first) is some(left)
        and @glyph_ids.get(second) is some(right)
        and @kern_between(:glyph(left), :glyph(right))?.amount == amount
    }
  }

  // No later definition undoes it.
  claim every pair, kern in old @kerning.rules {
    if pair is (:glyph(left), :glyph(right)) {
      @kerning.rules.get(pair) == kern and @kern_between(:glyph(left), :glyph(right)) == kern
    }
  }

  match take definition {
    :glyph(glyph) => @add_glyph(glyph)
    :character(character, glyph) => @add_character(character, glyph)
    :join(letters, glyph) => @add_join(letters, glyph)
    :group(side, name, members) => @add_to_group(side, name, members)
    :kern(first, second, amount) => @add_kern(first, second, amount)
    :mark(glyph, name, point) => @add_mark(glyph, name, point)
    :anchor(glyph, name, point) => @add_anchor(glyph, name, point)
    :ignore(character) => @add_ignored(character)
  }
}

fn Font.add_glyph(edit self, take glyph: Glyph) {
  if @glyph_ids.has(glyph.name) { fail already_defined("glyph {glyph.name}") }
  check_room(@glyphs.size, max_glyphs, "glyphs")
  if not glyph.profile.is_empty() {
    if @band_count is some(count) and glyph.profile.size != count {
      fail ErrorReply(
        :bands,
        "{glyph.name} needs {count.with_noun("band", "bands")}, like the others",
      )
    }

    @band_count = glyph.profile.size
  }

  name = glyph.name
  @glyphs.push(glyph)
  @glyph_ids[name] = GlyphId.at(@glyphs, @glyphs.size - 1)
}

fn Font.add_character(edit self, character: Char, glyph_name: Str) {
  glyph = @glyph_named(glyph_name)
  if @characters.has(character) { fail already_defined("character {spell(character)}") }
  check_room(@characters.size, max_characters, "characters")

  @characters[character] = glyph
}

fn Font.add_join(edit self, letters: [Char], glyph_name: Str) {
  glyph = @glyph_named(glyph_name)
  name = letters.map(spell).join(",")
  if @joins.rules.has(letters) { fail already_defined("join {name}") }
  check_room(@joins.rules.size, max_joins, "joins")

  rule = @new_rule(:join, name)
  @joins.add(letters, Join { glyph, rule })
}

// Groups need no quota, since each has a member that no other group on its side has.
fn Font.add_to_group(edit self, side: Side, name: Text, member_names: [Text]) {
  members = member_names.map(member => @glyph_named(member))
  if members.first_where(member => @kerning.groups.has((side, member))) is some(taken) {
    fail ErrorReply(:duplicate, "{@glyphs[taken].name} is already in a {side.name} group")
  }

  prove every at, member in member_names {
    @glyph_ids.get(member) == members[at] and not @kerning.groups.has((side, members[at]))
  }

  new_group = GroupId { number: @group_ids.size }
  group = @group_ids.get_or_insert((side, name), new_group)
  for at, member in members {
    invariant every done in 0..at { @kerning.groups.get((side, members[done])) == group }

    @kerning.add_member(side, group, member)
  }
}

fn Font.add_kern(edit self, first_name: Text, second_name: Text, amount: Offset) {
  first = @target_named(:first, first_name)
  second = @target_named(:second, second_name)
  name = "{first_name},{second_name}"
  if @kerning.rules.has((first, second)) { fail already_defined("kern {name}") }
  check_room(@kerning.rules.size, max_kerns, "kerning rules")

  rule = @new_rule(:kern, name)
  @kerning.add_rule(first, second, Kern { amount, rule })
}

// Marks need no quota, since each is a different glyph.
fn Font.add_mark(edit self, glyph_name: Str, name: Text, point: Point) {
  glyph = @glyph_named(glyph_name)
  if @marks.has(glyph) { fail already_defined("mark {glyph_name}") }

  name_id = @id_for_name(name)
  @marks[glyph] = Mark { name: name_id, point }
}

fn Font.add_anchor(edit self, glyph_name: Str, name: Text, point: Point) {
  glyph = @glyph_named(glyph_name)
  rule_name = "{glyph_name},{name}"
  if @name_ids.get(name) is some(known) and @anchors.rules.has((glyph, known)) {
    fail already_defined("anchor {rule_name}")
  }

  check_room(@anchors.rules.size, max_anchors, "anchors")

  name_id = @id_for_name(name)
  rule = @new_rule(:anchor, rule_name)
  @anchors.add(glyph, name_id, Anchor { point, rule })
}

fn Font.add_ignored(edit self, character: Char) {
  if @ignored.has(character) {
    fail ErrorReply(:duplicate, "character {spell(character)} is already ignored")
  }

  check_room(@ignored.size, max_ignored, "ignored characters")

  @ignored.add(character)
}

fn Font.id_for_name(edit self, name: Text) -> NameId {
  new_id = NameId { number: @name_ids.size }
  @name_ids.get_or_insert(name, new_id)
}

fn Font.new_rule(edit self, kind: RuleKind, take name: Text) -> RuleId {
  @rules.push(Rule { kind, name })
  RuleId.at(@rules, @rules.size - 1)
}

fn Font.glyph_named(self, name: Str) -> GlyphId {
  @glyph_ids.get(name) else fail ErrorReply(:undefined, "there is no glyph {name}")
}

fn Font.target_named(self, side: Side, name: Text) -> Target {
  if not name.starts_with("@") { return :glyph(@glyph_named(name)) }
  group = @group_ids.get((side, name))
    else fail ErrorReply(:undefined, "there is no {side.name} group {name}")
  :group(group)
}

fn already_defined(what: Str) -> ErrorReply { ErrorReply(:duplicate, "{what} is already defined") }

fn check_room(count: Int, max_count: Int, what: Str) {
  if count >= max_count {
    fail ErrorReply(:limit, "a font has at most {max_count} {what}")
  }
}

// ## What the claims compare with

// The width that the designer gave, read from the list of glyphs alone.
pub spec fn Font.defined_width(self, form: Form) -> Int {
  match form {
    :glyph(id) => @glyphs.get(Int(id))?.width else 0
    :missing(_) => @glyphs.first_where(glyph => glyph.name == ".notdef")?.width else 0
    :newline | :carriage_return | :ignored => 0
  }
}

// Whether this is the form of a character that's neither joined nor ignored.
pub spec fn Font.draws(self, character: Char, form: Form) -> Bool {
  is_ending = character is '\n' | '\r'
  match form {
    :newline => character == '\n'
    :carriage_return => character == '\r'
    :glyph(id) => not is_ending and @characters.get(character) == id
    :missing(named) => not is_ending and named == character and not @characters.has(character)
    :ignored => false
  }
}

// Whether the font does what this definition says.
pub spec fn Font.has(self, definition: Definition) -> Bool {
  match definition {
    :glyph(glyph) => @glyph_ids.get(glyph.name) is some(id) and @glyphs.get(Int(id)) == glyph
    :character(character, glyph) =>
      @glyph_ids.get(glyph) is some(id) and @characters.get(character) == id
    :join(letters, glyph) =>
      @glyph_ids.get(glyph) is some(id) and @joins.rules.get(letters)?.glyph == id
    :group(side, name, members) => @group_ids.get((side, name)) is some(group)
      and every member in members {
        @glyph_ids.get(member) is some(id) and @kerning.groups.get((side, id)) == group
      }
    :kern(first, second, amount) =>
      @pair_named(first, second) is some(pair) and @kerning.rules.get(pair)?.amount == amount
    :mark(glyph, name, point) => @point_named(glyph, name) is some(key)
      and @marks.get(key.0) == Mark { name: key.1, point }
    :anchor(glyph, name, point) =>
      @point_named(glyph, name) is some(key) and @anchors.rules.get(key)?.point == point
    :ignore(character) => @ignored.has(character)
  }
}

// The quotas are NOTES.md's, and not the code's.
pub spec fn Font.allows(self, definition: Definition) -> Bool {
  match definition {
    :glyph(glyph) => not @glyph_ids.has(glyph.name)
      and @glyphs.size < 65_536
      and (glyph.profile.is_empty() or every other in @glyphs {
        other.profile.is_empty() or other.profile.size == glyph.profile.size
      })
    :character(character, glyph) =>
      @glyph_ids.has(glyph) and not @characters.has(character) and @characters.size < 131_072
    :join(letters, glyph) =>
      @glyph_ids.has(glyph) and not @joins.rules.has(letters) and @joins.rules.size < 32_768
    :group(side, _, members) => every member in members {
      @glyph_ids.get(member) is some(id) and not @kerning.groups.has((side, id))
    }
    :kern(first, second, _) => @pair_named(first, second) is some(pair)
      and not @kerning.rules.has(pair)
      and @kerning.rules.size < 262_144
    :mark(glyph, _, _) => @glyph_ids.get(glyph) is some(id) and not @marks.has(id)
    :anchor(glyph, name, _) => @glyph_ids.has(glyph)
      and not (@point_named(glyph, name) is some(key) and @anchors.rules.has(key))
      and @anchors.rules.size < 131_072
    :ignore(character) => not @ignored.has(character) and @ignored.size < 1024
  }
}

pub spec fn Font.is_blank(self) -> Bool {
  @glyphs.is_empty()
    and @characters.is_empty()
    and @rules.is_empty()
    and @joins.rules.is_empty()
    and @kerning.groups.is_empty()
    and @kerning.rules.is_empty()
    and @marks.is_empty()
    and @anchors.rules.is_empty()
    and @ignored.is_empty()
}

pub spec fn adds_only(before: Font, after: Font, definition: Definition) -> Bool {
  keeps_glyphs = after.glyphs == before.glyphs
    or (definition is :glyph(named) and after.glyphs == before.glyphs + [named])

  keeps_characters = every character: Char {
    after.characters.get(character) == before.characters.get(character)
      or (definition is :character(named, _) and named == character)
  }

  keeps_joins = every letters: List<Char> {
    after.joins.rules.get(letters) == before.joins.rules.get(letters)
      or (definition is :join(named, _) and named == letters)
  }

  keeps_kerns = every pair: (Target, Target) {
    after.kerning.rules.get(pair) == before.kerning.rules.get(pair)
      or (definition is :kern(first, second, _) and before.pair_named(first, second) == pair)
  }

  keeps_groups = every member: (Side, GlyphId) {
    after.kerning.groups.get(member) == before.kerning.groups.get(member)
      or (definition is :group(side, _, names)
        and side == member.0
        and any name in names { before.glyph_ids.get(name) == member.1 })
  }

  keeps_marks = every glyph: GlyphId {
    after.marks.get(glyph) == before.marks.get(glyph)
      or (definition is :mark(named, _, _) and before.glyph_ids.get(named) == glyph)
  }

  keeps_anchors = every key: (GlyphId, NameId) {
    after.anchors.rules.get(key) == before.anchors.rules.get(key)
      or (definition is :anchor(glyph, name, _) and after.point_named(glyph, name) == key)
  }

  keeps_ignored = every character: Char {
    after.ignored.has(character) == before.ignored.has(character)
      or definition == :ignore(character)
  }

  keeps_glyphs
    and keeps_characters
    and keeps_joins
    and keeps_kerns
    and keeps_groups
    and keeps_marks
    and keeps_anchors
    and keeps_ignored
}

pub spec fn lists_rule(before: Font, after: Font, definition: Definition) -> Bool {
  match definition {
    :join(letters, _) => gains_rule(before, after, :join, after.joins.rules.get(letters)?.rule)
    :kern(first, second, _) => before.pair_named(first, second) is some(pair)
      and gains_rule(before, after, :kern, after.kerning.rules.get(pair)?.rule)
    :anchor(glyph, name, _) => after.point_named(glyph, name) is some(key)
      and gains_rule(before, after, :anchor, after.anchors.rules.get(key)?.rule)
    :glyph(_) | :character(_, _) | :group(_, _, _) | :mark(_, _, _) | :ignore(_) =>
      after.rules == before.rules
  }
}

spec fn gains_rule(before: Font, after: Font, kind: RuleKind, id: RuleId?) -> Bool {
  (some(new_id), some(rule)) = (id, after.rules.last()) else return false
  after.rules == before.rules + [rule] and rule.kind == kind and Int(new_id) == before.rules.size
}

spec fn Font.pair_named(self, first: Text, second: Text) -> (Target, Target)? {
  (try @meaning_of(:first, first), try @meaning_of(:second, second))
}

spec fn Font.point_named(self, glyph: Text, name: Text) -> (GlyphId, NameId)? {
  (try @glyph_ids.get(glyph), try @name_ids.get(name))
}

spec fn Font.meaning_of(self, side: Side, name: Text) -> Target? {
  if name.starts_with("@") {
    :group(try @group_ids.get((side, name)))
  } else {
    :glyph(try @glyph_ids.get(name))
  }
}
