// Follows a word's pieces through reforms that respell stems and revise affixes, but replace no
// whole word.

import random
import /speller { Speller }
import /src/analysis { analyze }
import /src/grammar { Grammar }
import /src/reader { read_rulebook }
import ../support/helpers { no_corrections }
import ../support/language_model { Language, all_texts, joins_of, random_language }

// Each edition is also compiled by itself, as a language that has never had a reform, to say what
// was right at the time. recognition.tests checks such spellers against the model.
test "a word is outdated just if it used to be right, and then its pieces are respelled" (
  seed: u64,
) {
  var rng = random.new(seed)
  var editions: List<Language> = [random_language(edit rng, has_irregulars: each(false, true))]
  var source = editions[0].source()
  for earlier in 0..2 {
    (language, text) = editions[earlier].reformed(edit rng, "after{earlier}")
    editions.push(language)
    source.add(text)
  }

  speller = Speller.compile(source)
  grammar = Grammar.new(read_rulebook(source))
  alone = editions.map(language => Speller.compile(language.source()))
  for word in all_texts(4) {
    verdict = speller.check(word, no_corrections)
    last_right = alone.find_last_where(edition => edition.accepts(word)) else {
      expect verdict is :unknown(_)
      continue
    }

    if last_right == 2 {
      expect verdict is :accepted(built)
        and editions[2].word_of(editions[2].recipe_of(built), joins_of(built)) == word
      continue
    }

    // An old word may have several constructions that are as simple as each other, and any of them
    // will do. So this takes the library's choice, and has the model confirm it.
    found = (try analyze(grammar, word, last_right)).describe(grammar.book)
    (recipe, joins) = (editions[last_right].recipe_of(found), joins_of(found))
    expect editions[last_right].word_of(recipe, joins) == word
    if editions[2].word_of(recipe, joins) is some(today) {
      expect verdict is :outdated(older)
        and (older.reform, older.new_spelling) == ("after{last_right}", today)
    } else {
      expect verdict is :unknown(_)
    }
  }
}
