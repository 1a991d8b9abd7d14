// What it means for a rulebook to build a word, as README.md describes it. Only claims use this
// module. It knows nothing of the tries, the states or the search that recognize words.

import unicode
import ./casing { Capital, Casing, is_accent }
import ./construction { Construction, Piece, can_join, joined }
import ./rulebook { Edition, Morph, Rulebook, Standard }

// The word is right under the current spelling, whichever kinds its apostrophes are.
pub spec fn is_right(book: Rulebook, word: Str) -> Bool {
  opaque

  letters = book.apostrophe.applied(word)
  is_word(book, letters, book.current_edition()) and not book.is_forbidden(letters)
}

// The word was right in this edition, or the next reform lists it as a word that it replaces.
pub spec fn was_right(book: Rulebook, word: Str, edition: Edition) -> Bool {
  is_word(book, word, edition)
    or edition < book.current_edition()
      and book.replaces(word, edition + 1)
      and not book.replaces(word, edition)
}

// The word was right until the reform of this name, and hasn't been since. If a reform has replaced
// it since, it's replaced today too.
pub spec fn ended_at(book: Rulebook, word: Str, reform: Str) -> Bool {
  opaque

  any edition in 0..book.current_edition() {
    book.reforms[edition] == reform
      and was_right(book, word, edition)
      and every later in edition + 1..book.current_edition() { not was_right(book, word, later) }
      and not came_back_after(book, word, edition)
  }
}

// The word was replaced in an edition after this one, and isn't today.
pub spec fn came_back_after(book: Rulebook, word: Str, edition: Edition) -> Bool {
  not book.replaces(word, book.current_edition())
    and any later in edition + 1..book.current_edition() { book.replaces(word, later) }
}

// The edition's rules build the word, and none of its reforms has replaced it.
pub spec fn is_word(book: Rulebook, word: Str, edition: Edition) -> Bool {
  word.size > 0 and not book.replaces(word, edition) and is_built(book, word, Standard { edition })
}

pub spec fn is_built(book: Rulebook, word: Str, standard: Standard) -> Bool {
  any morphs: List<Morph> {
    any casing: Casing {
      builds(book, morphs, standard) and spells(book, morphs, casing, word.bytes)
    }
  }
}

// Today's rules allow these pieces in this order, and they make a word of this class.
pub spec fn is_by_the_rules(book: Rulebook, built: Construction) -> Bool {
  any morphs: List<Morph> {
    builds(book, morphs, Standard { edition: book.current_edition() })
      and built.pieces == reported(book, morphs)
      and built.word_class == book.classes[class_of(book, morphs)].name
      and built.capitals == book.capitals
  }
}

// The pieces fit together, and make something that stands alone.
pub spec fn builds(book: Rulebook, morphs: [Morph], standard: Standard) -> Bool {
  can_begin(book, morphs, standard)
    and morphs.last() is some(last)
    and not book.awaits_base(last)
    and book.classes.get(class_of(book, morphs)) is some(class)
    and class.stands_alone
}

pub spec fn spells(book: Rulebook, morphs: [Morph], casing: Casing, word: [u8]) -> Bool {
  can_join(pieces_of(book, morphs))
    and casing.applied(joined(pieces_of(book, morphs)), book.capitals) == word
}

pub spec fn pieces_of(book: Rulebook, morphs: [Morph]) -> [Piece] {
  morphs.map(morph => book.piece_of(morph))
}

// The pieces that a caller is given, which also name the stem of each irregular form.
pub spec fn reported(book: Rulebook, morphs: [Morph]) -> [Piece] {
  last = morphs.last() else return []
  earlier = reported(book, morphs[..morphs.size - 1])
  if last is :irregular(id) and book.irregulars.get(Int(id)) is some(irregular) {
    stem = Piece { ..book.piece_of(:stem(irregular.stem)), is_irregular: true }
    earlier + [stem] + [book.piece_of(last)]
  } else {
    earlier + [book.piece_of(last)]
  }
}

pub spec fn can_begin(book: Rulebook, morphs: [Morph], standard: Standard) -> Bool {
  every at in 0..morphs.size { can_follow(book, morphs[..at], morphs[at], standard) }
}

pub spec fn can_follow(book: Rulebook, before: [Morph], next: Morph, standard: Standard) -> Bool {
  edition = standard.edition
  if not book.has_in(next, edition) { return false }

  // The suffix in an irregular form takes the class of all that's before it, like any other.
  class_so_far = if before.size == 0 { book.gives(next) } else { class_of(book, before) }
  if book.suffix_in(next) is some(suffix) and Int(suffix.takes) != class_so_far { return false }
  previous = before.last() else return book.begins_base(next)

  // A prefix or a link gets its form once the piece after it is known.
  if book.awaits_base(previous) {
    left = if book.kind_of(previous) is :link { before.get(before.size - 2) } else { none }
    return book.begins_base(next)
      and book.gives(next) == book.needs(previous)
      and book.is_first_fit(previous, left, next, edition)
  }

  not book.begins_base(next)
    and book.takes(next) == class_of(book, before)
    and (book.kind_of(next) is :link
      or book.is_first_fit(next, previous, none, edition)
        and (standard.allows_regular or not has_other_forms(book, previous, next, edition)))
}

// These are a stem and a form of a suffix, and the edition says that the two are irregular.
pub spec fn has_other_forms(book: Rulebook, left: Morph, right: Morph, edition: Edition) -> Bool {
  left is :stem(stem)
    and right is :form(id)
    and book.forms.get(Int(id)) is some(form)
    and book.has_irregular(stem, form.affix, edition)
}

// It's what the last suffix or link gives, or if there's none, what the first piece does.
pub spec fn class_of(book: Rulebook, morphs: [Morph]) -> Int {
  last = morphs.last() else return -1
  if book.suffix_in(last) is some(suffix) { return Int(suffix.gives) }
  if morphs.size == 1 or not book.begins_base(last) { return book.gives(last) }
  class_of(book, morphs[..morphs.size - 1])
}

pub spec fn is_casing_of(text: [u8], word: Str, capitals: [Capital]) -> Bool {
  is_cased(text, :as_listed, word, capitals)
    or is_cased(text, :capitalized, word, capitals)
    or is_cased(text, :all_capitals, word, capitals)
}

pub spec fn is_cased(text: [u8], casing: Casing, word: Str, capitals: [Capital]) -> Bool {
  text == casing.applied(word.bytes, capitals) or text == casing.composed(word, capitals)
}

// A list that has this text covers the word too, since they differ in how their accents are
// written.
pub spec fn is_alias_of(text: [u8], word: Str, capitals: [Capital]) -> Bool {
  not word.bytes.is_ascii()
    and (text == unicode.nfc_spec(word)
      or Casing.all_capitals.applied(word.bytes, capitals) == word.bytes
        and text == Casing.all_capitals.composed(word, capitals)
      or not capitals.is_empty()
        and word.chars.any(is_accent)
        and (is_recased(text, :capitalized, word, capitals)
          or is_recased(text, :all_capitals, word, capitals)))
}

spec fn is_recased(text: [u8], casing: Casing, word: Str, capitals: [Capital]) -> Bool {
  casing.applied(word.bytes, capitals) == word.bytes
    and text == casing.recased(word, capitals).bytes
}
