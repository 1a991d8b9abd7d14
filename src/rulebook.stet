// What an academy publishes. `reader` makes one from its text.

import ./apostrophe { Apostrophe }
import ./casing { Capital, Casing }
import ./construction { Kind, Piece, join }
import ./distance { SimilarLetters }
import ./pattern { Pattern }
import ./replacements { ReplacementLog, Replacements }
import ./rules {
  first_fit, has_irregular, has_morph, is_casing_of, is_forbidden, piece_of, replaces,
}
import ./word_lists { aliases_of, list_entries }

pub type ClassId = index of Rulebook.classes
pub type StemId = index of Rulebook.stems
pub type AffixId = index of Rulebook.affixes
pub type FormId = index of Rulebook.forms
pub type IrregularId = index of Rulebook.irregulars

// The spelling as it stood after this many reforms.
pub type Edition = Size

// The rules that a word is read by. A mistake may be read as if irregular stems could also take a
// suffix's regular form, to find out what its writer meant.
pub data Standard { edition: Edition, allows_regular: Bool = false }

// The editions that have a rule. It's gone from the one in `until`.
pub data Period { since: Edition, until: Edition? = none }

pub fn Period.has(self, edition: Edition) -> Bool {
  @since <= edition and not (@until is some(end) and end <= edition)
}

// A class says which affixes fit. One that doesn't stand alone needs an affix to become a word.
pub data Class { name: Text, stands_alone: Bool }

pub data Stem { text: Text, class: ClassId, period: Period, successor: StemId? = none }

// A link joins what's before it to a stem of the class that it holds, to make a compound.
pub type Role = prefix | suffix | link(ClassId)

// Turns something of the class that it takes into the class that it gives.
pub data Affix { name: Text, role: Role, takes: ClassId, gives: ClassId, forms: List<FormId> = [] }

// One way to write an affix.
pub data Form {
  affix: AffixId,
  period: Period,
  adds: Text = "",
  drops: Text = "",
  after: Pattern = Pattern.anything(),
  before: Pattern = Pattern.anything(),
}

// One way to write a stem and a suffix together, which takes the place of the regular one. An empty
// `form` builds nothing, and stands for a line with no FORM.
pub data Irregular { stem: StemId, suffix: AffixId, form: Text, period: Period }

// One piece of a word. An irregular form is a stem and a suffix in one.
pub type Morph = stem(StemId) | form(FormId) | irregular(IrregularId)

pub fn Morph.has_stem(self) -> Bool { self is not :form(_) }

pub data Rulebook {
  // The kind that comes first in its text. All but its names have been given that kind, and a word
  // has to be given it too before it's looked up.
  apostrophe: Apostrophe = :straight,
  capitals: List<Capital> = [],
  classes: List<Class> = [],
  stems: List<Stem> = [],
  affixes: List<Affix> = [],
  forms: List<Form> = [],
  irregulars: List<Irregular> = [],
  // By suffix, and then by the stem's letters, since a stem that's listed twice has two ids.
  irregular_ids: Map<AffixId, Map<Text, List<IrregularId>>> = Map(),
  // Each word is here in every casing.
  forbidden: Set<Text> = Set(),
  replacements: Replacements = Replacements.new(),
  // Their names, oldest first.
  reforms: List<Text> = [],
  similar: SimilarLetters = SimilarLetters.new(),
}

// A rulebook as it's read. The book has no replacements until `Grammar.new` finishes the log.
pub data Draft { book: Rulebook, log: ReplacementLog }

pub fn Rulebook.current_edition(self) -> Edition { @reforms.size }

// Returns the period of a rule that's new in the latest edition.
pub fn Rulebook.from_now(self) -> Period { Period { since: @current_edition() } }

pub fn Rulebook.affix_of(self, form: FormId) -> read Affix { @affixes[@forms[form].affix] }

// Returns what a stem has become, after the reforms up to `edition`.
pub fn Rulebook.stem_in(self, first: StemId, edition: Edition) -> StemId {
  proved require @is_whole()
  require Int(first) < @stems.size
  claim Int(result) < @stems.size

  // A reform respells a stem at most once.
  var id = first
  for _ in 0..edition {
    if not (@stems[id].period.until is some(end) and end <= edition) { break }
    id = @stems[id].successor else break
  }

  id
}

pub fn Rulebook.forbid(edit self, word: Str) {
  claim every text: Text {
    @forbidden.has(text)
      == ((old @forbidden).has(text) or is_casing_of(text.bytes, word, @capitals))
  }

  for casing in Casing.all { @forbidden.extend(list_entries(word, casing, @capitals)) }
}

pub fn Rulebook.forbids(self, word: Str) -> Bool {
  claim result == is_forbidden(self, word)

  @forbidden.has(word) or aliases_of(word, @capitals).any(alias => @forbidden.has(alias))
}

pub fn Rulebook.is_replaced(self, word: Str, edition: Edition) -> Bool {
  claim result == replaces(self, word, edition)

  @replacements.find(word, edition, @capitals) is not none
}

pub fn Rulebook.add_irregular(edit self, take irregular: Irregular) {
  claim if (old self).is_whole() and (old self).is_irregular_whole(old irregular) { @is_whole() }

  edit by_letters = @irregular_ids.get_or_insert(irregular.suffix, Map())
  edit ids = by_letters.get_or_insert(@stems[irregular.stem].text, [])
  @irregulars.push(irregular)
  ids.push(IrregularId.at(@irregulars, @irregulars.size - 1))
}

// Returns whether an `irregular` line holds for a stem and a suffix in this edition.
pub fn Rulebook.is_irregular(self, stem: StemId, suffix: AffixId, edition: Edition) -> Bool {
  proved require @is_whole()
  require Int(stem) < @stems.size
  claim result == has_irregular(self, stem, suffix, edition)

  @irregulars_under(suffix, @stems[stem].text).any(id => @applies_to(id, stem, edition))
}

// Returns the irregular form that's written as `preferred`, or else the first. Returns none if the
// stem and the suffix have no such forms.
pub fn Rulebook.choose_irregular(
  self,
  stem: StemId,
  suffix: AffixId,
  preferred: Str,
  edition: Edition,
) -> IrregularId? {
  proved require @is_whole() and Int(stem) < @stems.size
  claim if result is some(id) { has_morph(self, :irregular(id)) }

  ids = @irregulars_of(stem, suffix, edition).filter(id => not @irregulars[id].form.is_empty())
  try (ids.first_where(id => @irregulars[id].form == preferred) else ids.first())
}

pub fn Rulebook.irregulars_of(
  self,
  stem: StemId,
  suffix: AffixId,
  edition: Edition,
) -> List<IrregularId> {
  @irregulars_under(suffix, @stems[stem].text).filter(id => @applies_to(id, stem, edition))
}

// Returns a stem and a suffix's form as they're written together, or none if they can't be.
pub fn Rulebook.regular_form(self, stem: StemId, form: FormId) -> Text? {
  proved require has_morph(self, :stem(stem)) and has_morph(self, :form(form))

  join([@describe(:stem(stem)), @describe(:form(form))])
}

// Returns those of every class and edition.
fn Rulebook.irregulars_under(self, suffix: AffixId, letters: Str) -> [IrregularId] {
  from self

  by_letters = @irregular_ids.get(suffix) else return []
  by_letters.get(letters) else []
}

fn Rulebook.applies_to(self, id: IrregularId, stem: StemId, edition: Edition) -> Bool {
  irregular = @irregulars[id]
  irregular.period.has(edition) and @stems[irregular.stem].class == @stems[stem].class
}

pub fn Rulebook.period_of(self, morph: Morph) -> Period {
  match morph {
    :stem(id) => @stems[id].period
    :form(id) => @forms[id].period
    :irregular(id) => @irregulars[id].period
  }
}

pub fn Rulebook.text_of(self, morph: Morph) -> Str {
  match morph {
    :stem(id) => @stems[id].text
    :form(id) => @forms[id].adds
    :irregular(id) => @irregulars[id].form
  }
}

// Returns the form that an affix has between two pieces, which is the first one that fits. A prefix
// doesn't look to its left, nor a suffix to its right.
pub fn Rulebook.choose_form(
  self,
  affix: AffixId,
  left: Str,
  right: Str,
  edition: Edition,
) -> FormId? {
  proved require @is_whole() and Int(affix) < @affixes.size
  claim result == first_fit(self, @affixes[affix], left, right, edition)
  claim if result is some(id) { has_morph(self, :form(id)) and @forms[id].affix == affix }

  try @affixes[affix].forms.first_where(id => {
    @forms[id].period.has(edition) and @suits(id, left, right)
  })
}

// Returns whether these neighbors have the letters that a form asks for.
fn Rulebook.suits(self, id: FormId, left: Str, right: Str) -> Bool {
  form = @forms[id]
  is_prefix = @affix_of(id).role is :prefix
  can_drop = if is_prefix { right.starts_with(form.drops) } else { left.ends_with(form.drops) }
  can_drop and form.after.ends(left) and form.before.begins(right)
}

// Returns whether this is the form that its affix has between two pieces. An affix may list
// hundreds of exceptions, so they're only gone through for a form that suits.
pub fn Rulebook.is_chosen(self, id: FormId, left: Str, right: Str, edition: Edition) -> Bool {
  proved require @is_whole() and has_morph(self, :form(id))
  claim result == (first_fit(self, @affix_of(id), left, right, edition) == id)

  @suits(id, left, right) and @choose_form(@forms[id].affix, left, right, edition) == id
}

// Returns the piece that has a morph's letters. For an irregular form, that's the suffix.
pub fn Rulebook.describe(self, morph: Morph) -> Piece {
  proved require has_morph(self, morph)
  claim result == piece_of(self, morph)

  match morph {
    :stem(id) => {
      stem = @stems[id]
      Piece { kind: :stem, name: @classes[stem.class].name, text: stem.text, drops: "" }
    }
    :form(id) => {
      form = @forms[id]
      affix = @affixes[form.affix]
      kind: Kind = match affix.role {
        :prefix => :prefix
        :suffix => :suffix
        :link(_) => :link
      }

      Piece { kind, name: affix.name, text: form.adds, drops: form.drops }
    }
    :irregular(id) => {
      irregular = @irregulars[id]
      name = @affixes[irregular.suffix].name
      Piece { kind: :suffix, name, text: irregular.form, drops: "", is_irregular: true }
    }
  }
}

// Every id in it stands for something, and each affix lists only its own forms.
pub spec fn Rulebook.is_whole(self) -> Bool {
  (every stem in @stems { @is_stem(stem) })
    and (every form in @forms { Int(form.affix) < @affixes.size })
    and (every irregular in @irregulars { @is_irregular_whole(irregular) })
    and are_below(@irregular_ids, @irregulars.size)
    and every id, affix in @affixes {
      Int(affix.gives) < @classes.size
        and every form in affix.forms { Int(form) < @forms.size and Int(@forms[form].affix) == id }
    }
}

spec fn Rulebook.is_stem(self, stem: Stem) -> Bool {
  Int(stem.class) < @classes.size and if stem.successor is some(id) { Int(id) < @stems.size }
}

spec fn Rulebook.is_irregular_whole(self, irregular: Irregular) -> Bool {
  Int(irregular.stem) < @stems.size
    and Int(irregular.suffix) < @affixes.size
    and @affixes[irregular.suffix].role is :suffix
}

spec fn are_below(index: Map<AffixId, Map<Text, List<IrregularId>>>, count: Int) -> Bool {
  every _, by_letters in index {
    every _, ids in by_letters {
      every id in ids { Int(id) < count }
    }
  }
}
