// A draft font, which a designer builds up one definition at a time.
import ./joins { Join, Joins }
import ./rejection { Rejection }
import ./spelling { spell }

// These quotas bound a connection's memory.
const max_glyphs = 65_536
const max_characters = 131_072
const max_joins = 32_768

pub const max_units = 1_000_000

pub type Width = Int where 0 <= it <= max_units
pub type GlyphId = index of Font.glyphs
pub type RuleId = index of Font.rules

pub data Glyph { name: Text, width: Width }

pub type RuleKind = join

// A rule is named after what it matches, as in f,f,i.
pub data Rule { kind: RuleKind, name: Text }

// What a shape is drawn as.
pub type Form = glyph(GlyphId) | missing(Char) | newline | carriage_return

pub type Definition =
  | glyph(Glyph)
  | character(character: Char, glyph: Text)
  | join(letters: List<Char>, glyph: Text)

pub type Font {
  pub readonly glyphs: List<Glyph> = [],
  glyph_ids: Map<Text, GlyphId> = Map(),
  characters: Map<Char, GlyphId> = Map(),
  pub readonly rules: List<Rule> = [],
  pub readonly joins: Joins = Joins(),
}

pub fn Font.new() -> Font { Font {} }

pub fn Font.form_of(self, character: Char) -> Form {
  match character {
    '\n' => :newline
    '\r' => :carriage_return
    else => if @characters.get(character) is some(id) { :glyph(id) } else { :missing(character) }
  }
}

pub fn Font.width_of(self, form: Form) -> Width {
  match form {
    :glyph(id) => @glyphs[id].width
    :missing(_) => if @glyph_ids.get(".notdef") is some(id) { @glyphs[id].width } else { 0 }
    :newline | :carriage_return => 0
  }
}

// ## Definitions

pub fn Font.define(edit self, take definition: Definition) {
  match take definition {
    :glyph(glyph) => @add_glyph(glyph)
    :character(character, glyph) => @add_character(character, glyph)
    :join(letters, glyph) => @add_join(letters, glyph)
  }
}

fn Font.add_glyph(edit self, take glyph: Glyph) {
  if @glyph_ids.has(glyph.name) { fail already_defined("glyph {glyph.name}") }
  check_room(@glyphs.size, max_glyphs, "glyphs")

  name = glyph.name
  @glyphs.push(glyph)
  @glyph_ids[name] = GlyphId.at(@glyphs, @glyphs.size - 1)
}

fn Font.add_character(edit self, character: Char, glyph_name: Str) {
  glyph = @glyph_named(glyph_name)
  if @characters.has(character) { fail already_defined("character {spell(character)}") }
  check_room(@characters.size, max_characters, "characters")

  @characters[character] = glyph
}

fn Font.add_join(edit self, letters: [Char], glyph_name: Str) {
  glyph = @glyph_named(glyph_name)
  name = letters.map(spell).join(",")
  if @joins.rules.has(letters) { fail already_defined("join {name}") }
  check_room(@joins.rules.size, max_joins, "joins")

  rule = @new_rule(:join, name)
  @joins.add(letters, Join { glyph, rule })
}

fn Font.new_rule(edit self, kind: RuleKind, take name: Text) -> RuleId {
  @rules.push(Rule { kind, name })
  RuleId.at(@rules, @rules.size - 1)
}

fn Font.glyph_named(self, name: Str) -> GlyphId {
  @glyph_ids.get(name) else fail Rejection(:undefined, "there is no glyph {name}")
}

fn already_defined(what: Str) -> Rejection { Rejection(:duplicate, "{what} is already defined") }

fn check_room(count: Int, max_count: Int, what: Str) {
  if count >= max_count {
    fail Rejection(:limit, "a font has at most {max_count} {what}")
  }
}
