// Tells a spelling that used to be right from a mistake, and brings it up to date.

import ./analysis { Analysis, analyze, are_in }
import ./grammar { Grammar }
import ./reader { BadRule }
import ./rulebook { Edition, Morph, Rulebook }
import ./rules { ended_at, was_right }

pub data Outdated {
  // The name of the reform at which the spelling stopped being right.
  reform: Text,
  // Today's spelling, after that reform and any later ones.
  new_spelling: Text,
}

// Takes a word that isn't right today. Returns none if it never was, or if the rules no longer have
// a spelling for it.
pub fn update(grammar: Grammar, word: Str) -> Outdated? {
  claim if result is some(older) { ended_at(grammar.book, word, older.reform) }
  claim never panics
  claim terminates

  book = grammar.book
  for edition in reverse 0..book.current_edition() {
    invariant every later in edition..book.current_edition() { not was_right(book, word, later) }

    // The rulebook needn't be able to build a word that it lists as replaced.
    is_listed =
      book.replacement(word, edition) is none and book.replacement(word, edition + 1) is not none
    if is_listed or analyze(grammar, word, edition) is not none {
      return Outdated {
        reform: book.reforms[edition],
        new_spelling: try carry_forward(grammar, word, edition),
      }
    }
  }

  none
}

// Takes a word through each reform after `edition`. Its pieces go along with it, since analyzing it
// afresh at each step could mistake it for another word with the same letters.
fn carry_forward(grammar: Grammar, word: Str, edition: Edition) -> Text? {
  proved require edition < grammar.book.current_edition()
  claim never panics
  claim terminates

  book = grammar.book
  var spelling: Text? = word, found = analyze(grammar, word, edition)
  for later in edition + 1..=book.current_edition() {
    invariant if found is some(pieces) { pieces.is_in(book) }

    if replacement(book, spelling, later) is none {
      respelled = respell_stems(book, try found, later)
      spelling = spell_in(book, respelled, later)
      found = respelled
    }

    if replacement(book, spelling, later) is some(new_spelling) {
      found = analyze(grammar, new_spelling, later)
      spelling = new_spelling
    }
  }

  spelling
}

// `spelling` is none while the word is in an edition that has no way to write it.
fn replacement(book: Rulebook, spelling: Text?, edition: Edition) -> Text? {
  try book.replacement(try spelling, edition)
}

fn respell_stems(book: Rulebook, earlier: Analysis, edition: Edition) -> Analysis {
  proved require book.is_whole() and earlier.is_in(book)
  claim result.is_in(book)
  claim never panics

  morphs = earlier.morphs.map(morph => match morph {
    :stem(id) => Morph.stem(book.stems[id].successor_in(edition) else id)
    :form(_) => morph
  })

  Analysis { ..earlier, morphs }
}

// Every affix's form is chosen again, since it depends on its neighbors' letters.
fn spell_in(book: Rulebook, found: Analysis, edition: Edition) -> Text? {
  proved require book.is_whole() and found.is_in(book)
  claim never panics
  claim terminates

  var morphs = copy found.morphs

  // Prefixes are settled outward from their stems, and before the links that look at them.
  for at in reverse 0..morphs.size {
    invariant morphs.size == found.morphs.size and are_in(book, morphs)

    if morphs[at] is :form(id) and book.affix_of(id).role is :prefix {
      right = book.text_of(morphs[at + 1])
      morphs[at] = :form(try book.choose_form(book.forms[id].affix, "", right, edition))
    }
  }

  for at in 0..morphs.size {
    if morphs[at] is :form(id) and book.affix_of(id).role is not :prefix {
      left = book.text_of(morphs[at - 1])
      right = if book.affix_of(id).role is :link(_) { book.text_of(morphs[at + 1]) } else { "" }
      morphs[at] = :form(try book.choose_form(book.forms[id].affix, left, right, edition))
    }
  }

  Analysis { ..found, morphs }.describe(book).spell()
}

// Refuses a reform that replaces a word with one that it doesn't accept, since the old word would
// then silently pass for a mistake.
pub fn check_replacements(grammar: Grammar) fails BadRule {
  for _, rulings in grammar.book.replacements {
    for ruling in rulings {
      if analyze(grammar, ruling.new_spelling, ruling.period.since) is none {
        fail BadRule {
          line: ruling.line,
          message: "`{ruling.new_spelling}` isn't a word after this reform",
        }
      }
    }
  }
}
