// What it means for a rulebook to build a word, as README.md describes it. Only claims use this
// module. It knows nothing of the tries, the states or the search that recognize words.

import unicode
import ./casing { Capital, Casing, is_accent }
import ./construction { Construction, Kind, Piece, can_join, joined }
import ./replacements { Replacements }
import ./rulebook { Affix, AffixId, Edition, FormId, Morph, Role, Rulebook, Standard, StemId }

// The word is right under the current spelling, whichever kinds its apostrophes are.
pub spec fn is_right(book: Rulebook, word: Str) -> Bool {
  opaque

  letters = book.apostrophe.applied(word)
  is_word(book, letters, book.current_edition()) and not is_forbidden(book, letters)
}

// The word was right in this edition, or the next reform lists it as a word that it replaces.
pub spec fn was_right(book: Rulebook, word: Str, edition: Edition) -> Bool {
  is_word(book, word, edition)
    or edition < book.current_edition()
      and replaces(book, word, edition + 1)
      and not replaces(book, word, edition)
}

// The word was right until the reform of this name, and hasn't been since. If a reform has replaced
// it since, it's replaced today too.
pub spec fn ended_at(book: Rulebook, word: Str, reform: Str) -> Bool {
  opaque

  any edition in 0..book.current_edition() {
    book.reforms[edition] == reform
      and was_right(book, word, edition)
      and every later in edition + 1..book.current_edition() { not was_right(book, word, later) }
      and not came_back_after(book, word, edition)
  }
}

// The word was replaced in an edition after this one, and isn't today.
pub spec fn came_back_after(book: Rulebook, word: Str, edition: Edition) -> Bool {
  not replaces(book, word, book.current_edition())
    and any later in edition + 1..book.current_edition() { replaces(book, word, later) }
}

// The edition's rules build the word, and none of its reforms has replaced it.
pub spec fn is_word(book: Rulebook, word: Str, edition: Edition) -> Bool {
  word.size > 0 and not replaces(book, word, edition) and is_built(book, word, Standard { edition })
}

pub spec fn is_built(book: Rulebook, word: Str, standard: Standard) -> Bool {
  any morphs: List<Morph> {
    any casing: Casing {
      builds(book, morphs, standard) and spells(book, morphs, casing, word.bytes)
    }
  }
}

// Today's rules allow these pieces in this order, and they make a word of this class.
pub spec fn is_by_the_rules(book: Rulebook, built: Construction) -> Bool {
  any morphs: List<Morph> {
    builds(book, morphs, Standard { edition: book.current_edition() })
      and built.pieces == reported(book, morphs)
      and built.word_class == book.classes[class_of(book, morphs)].name
      and built.capitals == book.capitals
  }
}

// The pieces fit together, and make something that stands alone.
pub spec fn builds(book: Rulebook, morphs: [Morph], standard: Standard) -> Bool {
  can_begin(book, morphs, standard)
    and morphs.last() is some(last)
    and not awaits_base(book, last)
    and book.classes.get(class_of(book, morphs)) is some(class)
    and class.stands_alone
}

pub spec fn spells(book: Rulebook, morphs: [Morph], casing: Casing, word: [u8]) -> Bool {
  can_join(pieces_of(book, morphs))
    and casing.applied(joined(pieces_of(book, morphs)), book.capitals) == word
}

pub spec fn pieces_of(book: Rulebook, morphs: [Morph]) -> [Piece] {
  morphs.map(morph => piece_of(book, morph))
}

// The pieces that a caller is given, which also name the stem of each irregular form.
pub spec fn reported(book: Rulebook, morphs: [Morph]) -> [Piece] {
  last = morphs.last() else return []
  earlier = reported(book, morphs[..morphs.size - 1])
  if last is :irregular(id) and book.irregulars.get(Int(id)) is some(irregular) {
    stem = Piece { ..piece_of(book, :stem(irregular.stem)), is_irregular: true }
    earlier + [stem] + [piece_of(book, last)]
  } else {
    earlier + [piece_of(book, last)]
  }
}

pub spec fn can_begin(book: Rulebook, morphs: [Morph], standard: Standard) -> Bool {
  every at in 0..morphs.size { can_follow(book, morphs[..at], morphs[at], standard) }
}

pub spec fn can_follow(book: Rulebook, before: [Morph], next: Morph, standard: Standard) -> Bool {
  edition = standard.edition
  if not has_in(book, next, edition) { return false }

  // The suffix in an irregular form takes the class of all that's before it, like any other.
  class_so_far = if before.size == 0 { class_given(book, next) } else { class_of(book, before) }
  if suffix_in(book, next) is some(suffix) and Int(suffix.takes) != class_so_far { return false }
  previous = before.last() else return begins_base(book, next)

  // A prefix or a link gets its form once the piece after it is known.
  if awaits_base(book, previous) {
    left = if kind_of(book, previous) is :link { before.get(before.size - 2) } else { none }
    return begins_base(book, next)
      and class_given(book, next) == class_needed(book, previous)
      and is_first_fit(book, previous, left, next, edition)
  }

  not begins_base(book, next)
    and class_taken(book, next) == class_of(book, before)
    and (kind_of(book, next) is :link
      or is_first_fit(book, next, previous, none, edition)
        and (standard.allows_regular or not has_other_forms(book, previous, next, edition)))
}

// These are a stem and a form of a suffix, and the edition says that the two are irregular.
pub spec fn has_other_forms(book: Rulebook, left: Morph, right: Morph, edition: Edition) -> Bool {
  left is :stem(stem)
    and right is :form(id)
    and book.forms.get(Int(id)) is some(form)
    and has_irregular(book, stem, form.affix, edition)
}

// It's what the last suffix or link gives, or if there's none, what the first piece does.
pub spec fn class_of(book: Rulebook, morphs: [Morph]) -> Int {
  last = morphs.last() else return -1
  if suffix_in(book, last) is some(suffix) { return Int(suffix.gives) }
  if morphs.size == 1 or not begins_base(book, last) { return class_given(book, last) }
  class_of(book, morphs[..morphs.size - 1])
}

// In this edition, the suffix has an `irregular` line for a stem of this one's class and letters.
pub spec fn has_irregular(book: Rulebook, stem: StemId, suffix: AffixId, edition: Edition) -> Bool {
  book.stems.get(Int(stem)) is some(given)
    and book.irregular_ids.get(suffix) is some(by_letters)
    and by_letters.get(given.text) is some(ids)
    and any id in ids {
      book.irregulars.get(Int(id)) is some(irregular)
        and irregular.period.has(edition)
        and book.stems.get(Int(irregular.stem)) is some(listed)
        and listed.class == given.class
    }
}

// This form is the one that its affix has between these neighbors.
spec fn is_first_fit(
  book: Rulebook,
  morph: Morph,
  left: Morph?,
  right: Morph?,
  edition: Edition,
) -> Bool {
  morph is :form(id)
    and affix_for(book, morph) is some(affix)
    and first_fit(book, affix, letters_of(book, left), letters_of(book, right), edition) == id
}

pub spec fn first_fit(
  book: Rulebook,
  affix: Affix,
  left: Str,
  right: Str,
  edition: Edition,
) -> FormId? {
  at = affix.forms.find_where(id => fits(book, id, affix.role, left, right, edition))
    else return none
  affix.forms[at]
}

// The edition has this form, and these neighbors have the letters that it asks for.
spec fn fits(
  book: Rulebook,
  id: FormId,
  role: Role,
  left: Str,
  right: Str,
  edition: Edition,
) -> Bool {
  book.forms.get(Int(id)) is some(form)
    and form.period.has(edition)
    and form.after.ends(left)
    and form.before.begins(right)
    and if role is :prefix {
      right.bytes.starts_with(form.drops.bytes)
    } else {
      left.bytes.ends_with(form.drops.bytes)
    }
}

spec fn letters_of(book: Rulebook, neighbor: Morph?) -> Text {
  if neighbor is some(morph) { piece_of(book, morph).text } else { "" }
}

// The morph's id stands for a piece of some edition.
pub spec fn has_morph(book: Rulebook, morph: Morph) -> Bool {
  match morph {
    :stem(id) => book.stems.get(Int(id)) is some(stem) and Int(stem.class) < book.classes.size
    :form(_) => affix_for(book, morph) is not none
    :irregular(id) => book.irregulars.get(Int(id)) is some(irregular)
      and irregular.form.size > 0
      and book.stems.get(Int(irregular.stem)) is some(stem)
      and Int(stem.class) < book.classes.size
      and Int(irregular.suffix) < book.affixes.size
  }
}

spec fn has_in(book: Rulebook, morph: Morph, edition: Edition) -> Bool {
  has_morph(book, morph) and match morph {
    :stem(id) => book.stems[id].period.has(edition)
    :form(id) => book.forms[id].period.has(edition)
    :irregular(id) => book.irregulars[id].period.has(edition)
  }
}

// The suffix that's part of an irregular form.
spec fn suffix_in(book: Rulebook, morph: Morph) -> Affix? {
  :irregular(id) = morph else return none
  irregular = book.irregulars.get(Int(id)) else return none
  suffix = book.affixes.get(Int(irregular.suffix)) else return none
  suffix
}

spec fn affix_for(book: Rulebook, morph: Morph) -> Affix? {
  :form(id) = morph else return none
  form = book.forms.get(Int(id)) else return none
  affix = book.affixes.get(Int(form.affix)) else return none
  affix
}

// An irregular form stands where a stem does.
pub spec fn kind_of(book: Rulebook, morph: Morph) -> Kind {
  affix = affix_for(book, morph) else return :stem
  match affix.role {
    :prefix => :prefix
    :suffix => :suffix
    :link(_) => :link
  }
}

pub spec fn begins_base(book: Rulebook, morph: Morph) -> Bool {
  kind_of(book, morph) is :stem | :prefix
}

pub spec fn awaits_base(book: Rulebook, morph: Morph) -> Bool {
  kind_of(book, morph) is :prefix | :link
}

// For an irregular form it's the stem's class, which is what a prefix or a link before it sees.
spec fn class_given(book: Rulebook, morph: Morph) -> Int {
  if morph is :irregular(id) and has_morph(book, morph) {
    return Int(book.stems[book.irregulars[id].stem].class)
  }

  if morph is :stem(id) and book.stems.get(Int(id)) is some(stem) { return Int(stem.class) }
  if affix_for(book, morph) is some(affix) { Int(affix.gives) } else { -1 }
}

spec fn class_taken(book: Rulebook, morph: Morph) -> Int {
  if affix_for(book, morph) is some(affix) { Int(affix.takes) } else { -1 }
}

// The class of the base that has to come after a prefix or a link.
pub spec fn class_needed(book: Rulebook, morph: Morph) -> Int {
  if affix_for(book, morph) is some(affix) and affix.role is :link(class) {
    Int(class)
  } else {
    class_taken(book, morph)
  }
}

pub spec fn piece_of(book: Rulebook, morph: Morph) -> Piece {
  if not has_morph(book, morph) { return Piece { kind: :stem, name: "", text: "", drops: "" } }
  match morph {
    :stem(id) => Piece {
      kind: :stem,
      name: book.classes[book.stems[id].class].name,
      text: book.stems[id].text,
      drops: "",
    }
    :form(id) => Piece {
      kind: kind_of(book, morph),
      name: book.affixes[book.forms[id].affix].name,
      text: book.forms[id].adds,
      drops: book.forms[id].drops,
    }
    :irregular(id) => Piece {
      kind: :suffix,
      name: book.affixes[book.irregulars[id].suffix].name,
      text: book.irregulars[id].form,
      drops: "",
      is_irregular: true,
    }
  }
}

// The word is on the forbidden list, however its accents are written.
pub spec fn is_forbidden(book: Rulebook, word: Str) -> Bool {
  book.forbidden.has(word)
    or any listed in book.forbidden { is_alias_of(listed.bytes, word, book.capitals) }
}

// A `replace` line holds for the word in this edition, however its accents are written.
pub spec fn replaces(book: Rulebook, word: Str, edition: Edition) -> Bool {
  is_replaced_among(book.replacements, word, edition, book.capitals)
}

pub spec fn is_replaced_among(
  replacements: Replacements,
  word: Str,
  edition: Edition,
  capitals: [Capital],
) -> Bool {
  is_replaced_under(replacements, word, edition) or any listed: Text {
    is_alias_of(listed.bytes, word, capitals) and is_replaced_under(replacements, listed, edition)
  }
}

pub spec fn is_replaced_under(replacements: Replacements, spelling: Str, edition: Edition) -> Bool {
  replacements.by_spelling.get(spelling) is some(listed)
    and any replacement in listed { replacement.period.has(edition) }
}

pub spec fn is_casing_of(text: [u8], word: Str, capitals: [Capital]) -> Bool {
  is_cased(text, :as_listed, word, capitals)
    or is_cased(text, :capitalized, word, capitals)
    or is_cased(text, :all_capitals, word, capitals)
}

pub spec fn is_cased(text: [u8], casing: Casing, word: Str, capitals: [Capital]) -> Bool {
  text == casing.applied(word.bytes, capitals) or text == casing.composed(word, capitals)
}

// A list that has this text covers the word too, since they differ in how their accents are
// written.
pub spec fn is_alias_of(text: [u8], word: Str, capitals: [Capital]) -> Bool {
  not word.bytes.is_ascii()
    and (text == unicode.nfc_spec(word)
      or Casing.all_capitals.applied(word.bytes, capitals) == word.bytes
        and text == Casing.all_capitals.composed(word, capitals)
      or not capitals.is_empty()
        and word.chars.any(is_accent)
        and (is_recased(text, :capitalized, word, capitals)
          or is_recased(text, :all_capitals, word, capitals)))
}

spec fn is_recased(text: [u8], casing: Casing, word: Str, capitals: [Capital]) -> Bool {
  casing.applied(word.bytes, capitals) == word.bytes
    and text == casing.recased(word, capitals).bytes
}
