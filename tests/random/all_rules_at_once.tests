// Compares every short word's verdict with the model's, on rulebooks that have capitals, two
// reforms, `replace` lines and a forbidden list all at once.

import random
import /speller { Speller }
import /src/analysis { analyze }
import /src/grammar { Grammar }
import /src/reader { read_rulebook }
import ../support/helpers { no_corrections }
import ../support/history_model { History, Replacement, random_history }
import ../support/language_model { Joins, Recipe, all_texts, casings_of, joins_of }

data Built { recipe: Recipe, joins: Joins, casing: Int }

// A word may have several constructions that are as simple as each other, so this takes the
// library's choice, and has the model confirm it.
fn built_in(history: History, grammar: Grammar, word: Str, edition: Size) -> Built? {
  found = (try analyze(grammar, word, edition)).describe(grammar.book)
  language = history.editions[edition].language
  built = Built {
    recipe: language.recipe_of(found),
    joins: joins_of(found),
    casing: Int(found.casing),
  }

  if written_in(history, built, edition) != word {
    panic("the model doesn't build {word} that way")
  }

  built
}

fn written_in(history: History, built: Built, edition: Size) -> Text? {
  casings_of(
    try history.editions[edition].language.word_of(built.recipe, built.joins),
    history.own,
  )[built.casing]
}

fn replacement_of(history: History, built: Built, spelled_in: Size, edition: Size) -> Replacement? {
  replaced = history.editions[edition].replaced
  as_written = try replaced.get(try written_in(history, built, spelled_in))
  replaced.get(try written_in(history, Built { ..built, casing: 0 }, spelled_in)) else as_written
}

// Returns how a word of an earlier edition is written today, if it can be.
fn today(history: History, grammar: Grammar, word: Str, edition: Size) -> Text? {
  var built = built_in(history, grammar, word, edition), at = edition, casing = 0
  var replacement: Replacement? =
    history.editions[2].replaced.get(word) else history.editions[edition + 1].replaced.get(word)

  // With two reforms, a word that takes more turns than this is going in a circle.
  for _ in 0..10 {
    if replacement is some(line) {
      built = built_in(history, grammar, line.new_word, line.edition)
      (at, casing) = (line.edition, max(casing, line.casing))
    }

    casing = max(casing, (try built).casing)
    cased = Built { ..(try built), casing }
    if at == 2 { return written_in(history, cased, 2) }
    replacement =
      replacement_of(history, cased, at, at + 1) else replacement_of(history, cased, at + 1, at + 1)
    at += 1
  }

  none
}

test "each verdict is the model's, with every kind of rule at once" (seed: u64) {
  var rng = random.new(seed)
  history = random_history(
    edit rng,
    3,
    has_own_capitals: each(false, true),
    has_irregulars: each(false, true),
  )
  editions = history.editions
  speller = Speller.compile(history.source)
  grammar = Grammar.new(read_rulebook(history.source))
  for word in all_texts(3, has_capitals: true) {
    verdict = speller.check(word, no_corrections)
    expect speller.accepts(word) == (verdict is :accepted(_))
    if history.forbidden.has(word) {
      expect verdict is :forbidden(_)
      continue
    }

    if editions[2].has(word) {
      expect verdict is :accepted(built)
        and editions[2].written.get(word) == Int(built.casing)
        and built.spell() == word
        and built_in(history, grammar, word, 2) is not none
      continue
    }

    last_right = [0, 1].last_where(at => {
      editions[at].has(word)
        or (editions[at + 1].replaced.has(word) and not editions[at].replaced.has(word))
    })

    if last_right is some(at)
        and today(history, grammar, word, at) is some(new_word)
        and not history.forbidden.has(new_word)
        and built_in(history, grammar, new_word, 2) is not none {
      expect verdict is :outdated(older)
        and (older.reform, older.new_spelling) == ("after{at}", new_word)
    } else {
      expect verdict is :unknown(_)
    }
  }
}
