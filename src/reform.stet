// Tells a spelling that used to be right from a mistake, and brings it up to date.

import ./analysis { Analysis, analyze }
import ./grammar { Grammar }
import ./rulebook { Edition, Morph, Rulebook }

pub data Outdated {
  // The name of the reform at which the spelling stopped being right.
  reform: Text,
  // Today's spelling, after that reform and any later ones.
  new_spelling: Text,
}

// Takes a word that isn't right today. Returns none if it never was, or if the rules no longer have
// a spelling for it.
pub fn update(grammar: Grammar, word: Str) -> Outdated? {
  book = grammar.book
  for edition in reverse 0..book.current_edition() {
    var found = analyze(grammar, word, edition) else continue
    for later in edition + 1..=book.current_edition() { found = try respell(book, found, later) }
    return Outdated {
      reform: book.reforms[edition],
      new_spelling: try found.describe(book).spell(),
    }
  }

  none
}

// Returns the same stems and affixes as `edition` writes them, given those of the edition before.
// Every affix's form is chosen again, since it depends on its neighbors' letters.
fn respell(book: Rulebook, earlier: Analysis, edition: Edition) -> Analysis? {
  var morphs = earlier.morphs.map(morph => match morph {
    :stem(id) => Morph.stem(book.stems[id].successor_in(edition) else id)
    :form(_) => morph
  })

  // Prefixes are settled outward from their stems, and before the links that look at them.
  for at in reverse 0..morphs.size {
    if morphs[at] is :form(id) and book.affix_of(id).role is :prefix {
      right = book.text_of(morphs[at + 1])
      morphs[at] = :form(try book.choose_form(book.forms[id].affix, "", right, edition))
    }
  }

  for at in 0..morphs.size {
    if morphs[at] is :form(id) and book.affix_of(id).role is not :prefix {
      left = book.text_of(morphs[at - 1])
      right = if book.affix_of(id).role is :link(_) { book.text_of(morphs[at + 1]) } else { "" }
      morphs[at] = :form(try book.choose_form(book.forms[id].affix, left, right, edition))
    }
  }

  Analysis { ..earlier, morphs }
}
