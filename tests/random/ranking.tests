// Compares the order of corrections with the model's.

import random
import /speller { Speller }
import /src/analysis { find_pieces }
import /src/construction { Construction }
import /src/grammar { Grammar }
import /src/reader { read_rulebook }
import /src/rulebook { Standard }
import ../support/helpers { corrections_of, no_corrections }
import ../support/history_model { History, random_history }
import ../support/language_model {
  Own, all_lists, casings_of, joins_of, lower, pick, random_letters, upper,
}

// Returns what each letter counts as, since capitals cost nothing.
fn counted(word: Str, own: [Own]) -> List<Text> {
  word.chars.map(
    letter => own.first_where(line => line.letter == "{letter}")?.counts_as else upper("{letter}")
  )
}

// The whole table of costs, in which an edit is 10 and a likely slip is 9.
fn cost_between(typed: Str, meant: Str, similar: [Char], own: [Own]) -> Int {
  (a, b) = (counted(typed, own), counted(meant, own))
  alike = similar.flat_map(letter => counted("{letter}", own))
  var costs = List.filled(a.size + 1, List.filled(b.size + 1, 0))
  for i in 0..=a.size {
    for j in 0..=b.size {
      var ways = List<Int>()
      if i > 0 {
        ways.push(costs[i - 1][j] + 10 - Int(i > 1 and a[i - 1] == a[i - 2]))
      }

      if j > 0 {
        ways.push(costs[i][j - 1] + 10 - Int(j > 1 and b[j - 1] == b[j - 2]))
      }

      if i > 0 and j > 0 {
        change = 10 - Int(alike.has(a[i - 1]) and alike.has(b[j - 1]))
        ways.push(costs[i - 1][j - 1] + if a[i - 1] == b[j - 1] { 0 } else { change })
      }

      if i > 1 and j > 1 and a[i - 1] == b[j - 2] and a[i - 2] == b[j - 1] {
        ways.push(costs[i - 2][j - 2] + 9)
      }

      costs[i][j] = ways.min() else 0
    }
  }

  costs[a.size][b.size]
}

// Returns a position in `casings_of`.
fn casing_meant(typed: Str) -> Int {
  if typed.char_count() > 1 and typed == upper(typed) { return 2 }
  Int(typed == casings_of(typed)[1])
}

// Any capitals that the word is listed with are where this casing has them anyway.
fn adds_no_capitals(listed: Str, casing: Int) -> Bool {
  casings_of(listed)[casing] == casings_of(lower(listed))[casing]
}

// A word may have several readings that are as simple as each other, so this takes the library's
// choice, and has the model confirm it.
fn reading_with_regular_forms(history: History, grammar: Grammar, word: Str) -> Construction? {
  found = try find_pieces(grammar, word, Standard { edition: 2, allows_regular: true })
  built = found.describe(grammar.book)
  language = history.editions[2].language
  var joins = joins_of(built)
  joins.retain((at, _) => built.pieces[at].is_irregular)
  listed = language.written_with(language.recipe_of(built), joins) else panic("it isn't built")
  if casings_of(listed, history.own)[Int(built.casing)] != word { panic("it isn't {word}") }
  built
}

// Returns the word that has irregular forms where this reading needs them, if that word is right.
fn meant_by(history: History, built: Construction, typed: Str) -> Text? {
  current = history.editions[2]
  listed = try current.language.word_of(current.language.recipe_of(built), joins_of(built))
  word = casings_of(listed, history.own)[max(Int(built.casing), casing_meant(typed))]
  if current.replaced.has(word) or history.forbidden.has(word) { none } else { word }
}

fn size_of(built: Construction) -> (Int, Int, Int) {
  (Int(built.casing), built.pieces.count(piece => piece.kind is :stem), built.pieces.size)
}

test "a word with regular forms is corrected by its simplest reading" (seed: u64) {
  var rng = random.new(seed)
  history = random_history(edit rng, 3, has_own_capitals: each(false, true), has_irregulars: true)
  language = history.editions[2].language
  speller = Speller.compile(history.source)
  grammar = Grammar.new(read_rulebook(history.source))
  for recipe in all_lists(language.rules.size, 4) {
    if language.irregular_places(recipe).is_empty() { continue }
    (joins, casing) = (pick(edit rng, language.all_joins(recipe)), rng.below(3))
    typed = casings_of(language.written_with(recipe, joins) else continue, history.own)[casing]
    first = corrections_of(speller, typed, 1) else continue

    built = reading_with_regular_forms(history, grammar, typed) else panic("{typed} has a reading")
    expect size_of(built)
      <= (casing, recipe.count(at => language.rules[at].kind is :stem), recipe.size)
    if meant_by(history, built, typed) is some(meant) { expect first == [meant] }
  }
}

const longest = 4

test "corrections come in the model's order, with every kind of rule at once" (seed: u64) {
  var rng = random.new(seed)
  history = random_history(
    edit rng,
    longest,
    has_own_capitals: each(false, true),
    has_irregulars: each(false, true),
  )
  current = history.editions[2]
  speller = Speller.compile(history.source)
  grammar = Grammar.new(read_rulebook(history.source))
  for size in [1, 2, 2, 3, 3, 4] {
    casing_drawn = rng.below(3)
    typed = casings_of(random_letters(edit rng, size, has_capitals: true))[casing_drawn]
    all = corrections_of(speller, typed, 1_000_000) else continue

    casing = casing_meant(typed)
    plain = Set.of(
      current.listed
        .filter(listed => adds_no_capitals(listed, casing))
        .map(listed => casings_of(listed, history.own)[casing])
    )
    var ranked = List<(Int, Int, Int, Bool, Text)>()
    for listed in current.listed {
      word = casings_of(listed, history.own)[casing]
      if word.char_count() > longest { continue }
      cost = cost_between(typed, word, history.similar, history.own)
      if cost > 20 or not current.has(word) or history.forbidden.has(word) { continue }
      :accepted(built) = speller.check(word, no_corrections) else panic("{word} is a word")
      stems = built.pieces.count(piece => piece.kind is :stem)
      adds_capitals = not plain.has(word)
      ranked.push_unique((cost.ceil_div(10), stems, cost, adds_capitals, word))
    }

    var usual = copy all
    if reading_with_regular_forms(history, grammar, typed) is some(built)
        and meant_by(history, built, typed) is some(meant) {
      expect usual.remove(0) == meant
      ranked.retain(rank => rank.4 != meant)
    }

    expect usual.filter(word => word.char_count() <= longest) == ranked.sorted().map(rank => rank.4)
    for count in [u32(1), 3] {
      expect corrections_of(speller, typed, count) == all.first_items(count)
    }
  }
}
