// Random rulebooks that use every kind of rule at once: capitals, two reforms with new stems and
// replaced words, a forbidden list, similar letters, and perhaps the language's own capitals and
// irregular forms.

import random
import /speller { Speller }
import ./helpers { no_corrections }
import ./language_model {
  Language, Own, all_texts, casings_of, lower, own_capitals, pick, random_language, random_letters,
  upper,
}

pub data Edition {
  language: Language,
  // The short words that its rules build, as they're listed.
  listed: List<Text>,
  // The same words in every casing, each with the position of the first casing that gives it.
  written: Map<Text, Int>,
  // By each word that has been replaced, in every casing.
  replaced: Map<Text, Replacement>,
}

// The new word of a `replace` line in this edition, and a position in `casings_of`.
pub data Replacement { new_word: Text, edition: Size, casing: Int }

pub fn Edition.has(self, word: Str) -> Bool { @written.has(word) and not @replaced.has(word) }

pub data History {
  source: Text,
  own: List<Own>,
  editions: List<Edition>,
  forbidden: List<Text>,
  similar: List<Char>,
}

// Its editions list the words of up to `longest` letters.
pub fn random_history(
  edit rng: random.Rng,
  longest: Int,
  has_own_capitals: Bool,
  has_irregulars: Bool = false,
) -> History {
  own: List<Own> = if has_own_capitals { pick(edit rng, own_capitals) } else { [] }
  texts = all_texts(longest, has_capitals: true)
  first = random_language(edit rng, has_capitals: true, has_irregulars: has_irregulars)
  var editions: List<Edition> = [edition_of(first, own, texts, Map())]
  capital_lines = own.map(line => "capital {line.letter} {line.all} {line.first}\n").join("")
  var sections: List<Text> = [capital_lines + first.source()]
  for earlier in 0..2 {
    (language, reform) = editions[earlier].language.reformed(edit rng, "after{earlier}")
    var edition = edition_of(language, own, texts, editions[earlier].replaced)
    for given in word_stems_in(reform) + language.forms_given_by(reform) {
      for word in casings_of(given, own) { _ = edition.replaced.swap_remove(word) }
    }

    // Where the `replace` line stands in its reform makes no difference.
    replacement = replace_one(edit rng, edit edition, editions, own)
    (heading, rules) = (reform.lines()[0], reform.lines()[1..].join("\n"))
    sections.push(pick(edit rng, [reform + replacement, "{heading}\n{replacement}{rules}\n"]))
    editions.push(edition)
  }

  // A word of any edition may be forbidden, in any part of the rulebook.
  var forbidden = List<Text>()
  for edition in editions {
    word = any_word(edit rng, edition)
    forbidden.append(casings_of(word, own))
    at = rng.below(sections.size)
    sections[at].add("forbid {word}\n")
  }

  similar = pick(edit rng, ["aé", "Ab", "bÉa"]).char_list()
  sections.push("similar {similar.map(letter => "{letter}").join(" ")}\n")
  History { source: sections.join(""), own, editions, forbidden, similar }
}

// Returns the stems that a reform gives, if they're words by themselves.
fn word_stems_in(reform: Str) -> List<Text> {
  reform.lines().filter_map(line => match line.words().list() {
    ["stems", "x" | "y", stem] | ["respell", "x" | "y", _, stem] => some(Text(stem))
    else => none
  })
}

// The language is compiled by itself, with no reforms, to say which words it lists. Such spellers
// are checked against the model in recognition.tests.
fn edition_of(
  language: Language,
  own: [Own],
  texts: [Text],
  take replaced: Map<Text, Replacement>,
) -> Edition {
  speller = Speller.compile(language.source()) catch e { panic("{e}") }
  listed = texts.filter(text => {
    speller.check(text, no_corrections) is :accepted(built) and built.casing is :as_listed
  })

  var written = Map<Text, Int>()
  for casing in reverse 0..3 {
    for word in listed { written[casings_of(word, own)[casing]] = casing }
  }

  Edition { language, listed, written, replaced }
}

// It's usually a word of the edition.
fn any_word(edit rng: random.Rng, edition: Edition) -> Text {
  if edition.listed.is_empty() or rng.below(4) == 0 {
    random_letters(edit rng, 2, has_capitals: true)
  } else {
    pick(edit rng, edition.listed)
  }
}

// Returns the `replace` line, if the words that were drawn allow one.
fn replace_one(
  edit rng: random.Rng,
  edit edition: Edition,
  earlier: [Edition],
  own: [Own],
) -> Text {
  if edition.listed.is_empty() { return "" }
  old_word = any_word(edit rng, earlier[earlier.size - 1])
  brought_back = edition.listed.filter(word => edition.replaced.has(word))
  is_undoing = not brought_back.is_empty() and rng.below(3) == 0
  new_word = pick(edit rng, if is_undoing { brought_back } else { edition.listed })
  if edition.replaced.has(old_word) or upper(old_word) == upper(new_word) { return "" }

  // capitals.tests says which words with these capitals differ in nothing else.
  if not own.is_empty() and lower(old_word + new_word) != old_word + new_word { return "" }

  new_spellings = casings_of(new_word, own)
  for after in new_spellings { _ = edition.replaced.swap_remove(after) }
  for casing, before in casings_of(old_word, own) {
    if not edition.replaced.has(before) and not new_spellings.has(before) {
      edition.replaced[before] = Replacement { new_word, edition: earlier.size, casing }
    }
  }

  "replace {old_word} {new_word}\n"
}
