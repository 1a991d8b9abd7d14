// Writes a word's stems and affixes as an edition has them.

import unicode
import ./analysis { Analysis, are_in }
import ./rulebook { Edition, Morph, Rulebook }
import ./rules { awaits_base, begins_base, has_morph }

// Takes a word from this edition or an earlier one. Returns none if the edition can't write it.
// Every affix's form is chosen again, since it depends on its neighbors' letters.
pub fn spell_in(book: Rulebook, found: Analysis, edition: Edition) -> Text? {
  proved require book.is_whole() and found.is_in(book)
  claim never panics
  claim terminates

  var morphs = try with_stems_of(book, found.morphs, edition)
  spec count = morphs.size

  // Prefixes are settled outward from their stems, and before the links that look at them.
  for at in reverse 0..morphs.size {
    // Each affix still has the neighbors that it looks at.
    invariant morphs.size == count and are_in(book, morphs)

    if morphs[at] is :form(id) and book.affix_of(id).role is :prefix {
      right = book.text_of(morphs[at + 1])
      morphs[at] = :form(try book.choose_form(book.forms[id].affix, "", right, edition))
    }
  }

  for at in 0..morphs.size {
    if morphs[at] is :form(id) and book.affix_of(id).role is not :prefix {
      left = book.text_of(morphs[at - 1])
      right = if book.affix_of(id).role is :link(_) { book.text_of(morphs[at + 1]) } else { "" }
      morphs[at] = :form(try book.choose_form(book.forms[id].affix, left, right, edition))
    }
  }

  found.casing.apply(try letters_of(book, morphs), book.capitals)
}

// Joins the pieces as a construction does, whose pieces would take many times the memory.
fn letters_of(book: Rulebook, morphs: [Morph]) -> Text? {
  proved require book.is_whole() and are_in(book, morphs)

  var word = ""
  for at, morph in morphs {
    var letters = book.text_of(morph)
    if morphs.get(at - 1) is some(:form(id)) and book.affix_of(id).role is :prefix {
      letters = try letters.strip_prefix(book.forms[id].drops)
    }

    if morphs.get(at + 1) is some(:form(id)) and book.affix_of(id).role is not :prefix {
      letters = try letters.strip_suffix(book.forms[id].drops)
    }

    word.add(letters)
  }

  word
}

// Gives a word the edition's stems, and has an irregular form just where the edition asks for one.
fn with_stems_of(book: Rulebook, written: [Morph], edition: Edition) -> List<Morph>? {
  proved require book.is_whole() and are_in(book, written)
  claim if result is some(morphs) { are_in(book, morphs) }
  claim never panics
  claim terminates

  var morphs = List<Morph>()
  morphs.reserve(written.size)
  for at, morph in written {
    invariant (at == 0) == morphs.is_empty() and every each in morphs { has_morph(book, each) }
    invariant if at > 0 {
      begins_base(book, morphs[0])
        and (awaits_base(book, written[at - 1]) or not awaits_base(book, morphs[morphs.size - 1]))
    }

    match morph {
      :stem(id) => morphs.push(:stem(book.stem_in(id, edition)))
      :irregular(id) => {
        was = book.irregulars[id]
        stem = book.stem_in(was.stem, edition)
        if book.is_irregular(stem, was.suffix, edition) {
          morphs.push(:irregular(try book.choose_irregular(stem, was.suffix, was.form, edition)))
        } else {
          morphs.push(:stem(stem))
          morphs.push(:form(try book.choose_form(was.suffix, book.stems[stem].text, "", edition)))
        }
      }
      :form(id) => {
        suffix = book.forms[id].affix
        if written.get(at - 1) is some(:stem(was))
            and book.is_irregular(book.stem_in(was, edition), suffix, edition) {
          // Irregular forms are listed in NFC, while a suffix may add a separate accent.
          regular = unicode.nfc(try book.regular_form(was, id))
          stem = book.stem_in(was, edition)
          morphs[morphs.size - 1] =
            :irregular(try book.choose_irregular(stem, suffix, regular, edition))
        } else {
          morphs.push(morph)
        }
      }
    }
  }

  morphs
}
