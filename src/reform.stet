// Tells a spelling that used to be right from a mistake, and brings it up to date.

import unicode
import ./analysis { Analysis, analyze, find_pieces }
import ./casing { Casing }
import ./grammar { Grammar }
import ./reader { BadRule }
import ./rulebook { Edition, Given, Period, Replacement, Rulebook, Standard }
import ./rules { ended_at, replaces, was_right }
import ./spelling { spell_in }

pub data Outdated {
  // The name of the reform at which the spelling stopped being right.
  reform: Text,
  // Today's spelling, after that reform and any later ones.
  new_spelling: Text,
}

// Takes a word that isn't right today. Returns none if it never was, if it came back after it was
// replaced, or if the rules no longer have a spelling for it.
pub fn update(grammar: Grammar, word: Str) -> Outdated? {
  claim if result is some(older) { ended_at(grammar.book, word, older.reform) }
  claim never panics
  claim terminates

  book = grammar.book
  is_replaced = book.replacement(word, book.current_edition()) is not none
  for edition in reverse 0..book.current_edition() {
    invariant every later in edition..book.current_edition() { not was_right(book, word, later) }
    invariant every later in edition..=book.current_edition() {
      replaces(book, word, later) == is_replaced
    }

    if book.replacement(word, edition) is not none {
      // A word that came back was right again, so these aren't the accents that it came back with.
      if not is_replaced { return none }
      continue
    }

    // The rulebook needn't be able to build a word that it lists as replaced.
    if is_replaced or analyze(grammar, word, edition) is not none {
      return Outdated {
        reform: book.reforms[edition],
        new_spelling: try carry_forward(grammar, word, edition),
      }
    }
  }

  none
}

// A word on its way through the reforms. It's known by its pieces, since its letters could be taken
// for another word's. Those stay as they were first written, since a later reform may allow the
// writer's irregular form again.
type Carried { found: Analysis, edition: Edition }

// Takes a word through each reform after `edition`.
fn carry_forward(grammar: Grammar, word: Str, edition: Edition) -> Text? {
  proved require edition < grammar.book.current_edition()
  claim never panics
  claim terminates

  book = grammar.book

  // If a later reform has replaced the word again, that one wins.
  var carried = if book.replacement(word, book.current_edition()) is some(ruling)
      and not ruling.is_resumed() {
    try new_word_of(grammar, ruling, :as_listed)
  } else {
    // A resumed ruling covers the word however its accents are written.
    found = analyze(grammar, word, edition) else analyze(grammar, unicode.nfc(word), edition)
    Carried { found: try found, edition }
  }

  var followed = List<(Size, Casing)>()
  while carried.edition < book.current_edition() {
    decreases ((1 << 56) - followed.size, book.current_edition() - carried.edition)

    next = carried.edition + 1
    respelled = Carried { ..carried, edition: next }
    if (carried.ruling_in(book, next) else respelled.ruling_in(book, next)) is some(ruling) {
      carried = try new_word_of(grammar, ruling, carried.found.casing)

      // The ruling may be an earlier reform's, so the reforms can lead in a circle.
      if followed.has((ruling.line, carried.found.casing)) { return none }
      followed.push((ruling.line, carried.found.casing))
    } else {
      carried = respelled
    }
  }

  spell_in(book, carried.found, book.current_edition())
}

// Returns a ruling's new word as its own reform built it, with at least the capitals of `casing`.
fn new_word_of(grammar: Grammar, ruling: Replacement, casing: Casing) -> Carried? {
  claim if result is some(carried) { carried.found.is_in(grammar.book) }

  var found = try analyze(grammar, ruling.new_word, ruling.made_in)
  found.casing = found.casing.then(ruling.casing).then(casing)
  Carried { found, edition: ruling.made_in }
}

// Returns the ruling of `edition` on the word as it's now written. With the writer's capitals it
// may look like a name that has a ruling too, so the one on the word as it's listed comes first.
fn Carried.ruling_in(self, book: Rulebook, edition: Edition) -> Replacement? {
  proved require book.is_whole() and @found.is_in(book)

  listed = try spell_in(book, Analysis { ..@found, casing: :as_listed }, @edition)
  as_written = try @ruling_on(book, @found.casing.apply(listed, book.capitals), edition)
  @ruling_on(book, listed, edition) else as_written
}

// A ruling resumes when the word that had its spelling goes, so it isn't about that word.
fn Carried.ruling_on(self, book: Rulebook, spelling: Str, edition: Edition) -> Replacement? {
  ruling = try book.replacement(spelling, edition)
  if ruling.is_resumed() and ruling.period.since > @edition { none } else { ruling }
}

// Returns the rulings that hold again, each with its spelling. The reader ends a ruling as soon as
// a reform gives any word with that spelling, since it takes a grammar to see when the word goes.
pub fn resumed_rulings(grammar: Grammar) -> List<(Text, Replacement)> {
  var resumed = List<(Text, Replacement)>()
  for listed, given in grammar.book.given {
    // The later reform wins.
    for ruling in grammar.book.replacements[listed].sorted_by(each => -each.made_in) {
      later = given.filter(each => each.edition > ruling.made_in)
      for period in periods_resumed(grammar, ruling, later) {
        resumed.push((listed, Replacement { ..ruling, period }))
      }
    }
  }

  resumed
}

// Takes the words that were given after a ruling, with its spelling. It holds again wherever
// they've all gone, until the replaced word itself is given.
fn periods_resumed(grammar: Grammar, ruling: Replacement, given: [Given]) -> List<Period> {
  first = given.first() else return []
  end = given.first_where(each => unicode.nfc(each.word) == ruling.old_word)?.edition
    else grammar.book.current_edition() + 1

  var periods = List<Period>()
  for edition in first.edition + 1..end {
    if given.any(each => is_still_built(grammar, each, edition)) { continue }
    if edit periods.last() is some(last) and last.until == edition {
      last.until = edition + 1
    } else {
      periods.push(Period { since: edition, until: edition + 1 })
    }
  }

  periods
}

// A name has gone if its letters can now only be built by giving another word capitals.
fn is_still_built(grammar: Grammar, given: Given, edition: Edition) -> Bool {
  given.edition <= edition
    and find_pieces(grammar, given.word, Standard { edition }) is some(now)
    and find_pieces(grammar, given.word, Standard { edition: given.edition }) is some(at_first)
    and at_first.casing.then(now.casing) == at_first.casing
}

// Refuses a reform that replaces a word with one that it doesn't accept, since the old word would
// then silently pass for a mistake.
pub fn check_replacements(grammar: Grammar) fails BadRule {
  for _, rulings in grammar.book.replacements {
    for ruling in rulings {
      word = ruling.casing.apply(ruling.new_word, grammar.book.capitals)
      if analyze(grammar, word, ruling.made_in) is none {
        fail BadRule { line: ruling.line, message: "`{word}` isn't a word after this reform" }
      }
    }
  }
}
