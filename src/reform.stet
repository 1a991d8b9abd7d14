// Tells a spelling that used to be right from a mistake, and brings it up to date.

import unicode
import ./analysis { Analysis, analyze }
import ./casing { Casing }
import ./grammar { Grammar }
import ./replacements { Replacement }
import ./rulebook { Edition, Rulebook }
import ./rules { ended_at, replaces, was_right }
import ./spelling { spell_in }

pub data Outdated {
  // The name of the reform at which the spelling stopped being right.
  reform: Text,
  // Today's spelling, after that reform and any later ones.
  new_spelling: Text,
}

// Takes a word that isn't right today. Returns none if it never was, if it came back after it was
// replaced, or if the rules no longer have a spelling for it.
pub fn update(grammar: Grammar, word: Str) -> Outdated? {
  claim if result is some(older) { ended_at(grammar.book, word, older.reform) }
  claim never panics
  claim terminates

  book = grammar.book
  is_replaced = book.is_replaced(word, book.current_edition())
  for edition in reverse 0..book.current_edition() {
    invariant every later in edition..book.current_edition() { not was_right(book, word, later) }
    invariant every later in edition..=book.current_edition() {
      replaces(book, word, later) == is_replaced
    }

    if book.is_replaced(word, edition) {
      // A word that came back was right again, so these aren't the accents that it came back with.
      if not is_replaced { return none }
      continue
    }

    // The rulebook needn't be able to build a word that it lists as replaced.
    if is_replaced or analyze(grammar, word, edition) is not none {
      return Outdated {
        reform: book.reforms[edition],
        new_spelling: try carry_forward(grammar, word, edition),
      }
    }
  }

  none
}

// A word on its way through the reforms. It's known by its pieces, since its letters could be taken
// for another word's. Those stay as they were first written, since a later reform may allow the
// writer's irregular form again.
type Carried { found: Analysis, edition: Edition }

// Takes a word through each reform after `edition`.
fn carry_forward(grammar: Grammar, word: Str, edition: Edition) -> Text? {
  proved require edition < grammar.book.current_edition()
  claim never panics
  claim terminates

  book = grammar.book

  // If a later reform has replaced the word again, that one wins.
  latest = book.replacements.find_for_word(word, edition, book.current_edition(), book.capitals)
  var carried = if latest is some(replacement) {
    try new_word_of(grammar, replacement, :as_listed)
  } else {
    // A resumed replacement covers the spelling however its accents are written.
    found = analyze(grammar, word, edition) else analyze(grammar, unicode.nfc(word), edition)
    Carried { found: try found, edition }
  }

  var followed = List<(Size, Casing)>()
  while carried.edition < book.current_edition() {
    // No line is followed twice in one casing, so `followed` can't grow for ever. The proof needs
    // just some bound on it, and takes the most items that any list can have.
    decreases (Size.max_items() - followed.size, book.current_edition() - carried.edition)

    next = carried.edition + 1
    respelled = Carried { ..carried, edition: next }
    if (carried.replacement_in(book, next) else respelled.replacement_in(book, next))
        is some(replacement) {
      carried = try new_word_of(grammar, replacement, carried.found.casing)

      // The replacement may be an earlier reform's, so the reforms can lead in a circle.
      if followed.has((replacement.line, carried.found.casing)) { return none }
      followed.push((replacement.line, carried.found.casing))
    } else {
      carried = respelled
    }
  }

  spell_in(book, carried.found, book.current_edition())
}

// Returns a replacement's new word as its own reform built it, with at least the capitals of
// `casing`.
fn new_word_of(grammar: Grammar, replacement: Replacement, casing: Casing) -> Carried? {
  claim if result is some(carried) { carried.found.is_in(grammar.book) }

  var found = try analyze(grammar, replacement.new_word, replacement.made_in)
  found.casing = found.casing.at_least(replacement.casing).at_least(casing)
  Carried { found, edition: replacement.made_in }
}

// Returns `edition`'s replacement of the word as it's now written. With the writer's capitals it
// may look like a name that's replaced too, so the word as it's listed comes first.
fn Carried.replacement_in(self, book: Rulebook, edition: Edition) -> read Replacement? {
  from book
  proved require book.is_whole() and @found.is_in(book)

  listed = try spell_in(book, Analysis { ..@found, casing: :as_listed }, @edition)
  written = @found.casing.apply(listed, book.capitals)
  as_written = try book.replacements.find_for_word(written, @edition, edition, book.capitals)
  book.replacements.find_for_word(listed, @edition, edition, book.capitals) else as_written
}
