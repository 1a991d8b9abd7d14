// Compares the words that the search for corrections finds with a list of all the short ones.

import random
import /speller { Speller }
import /src/distance { Typed }
import /src/grammar { Grammar }
import /src/nearby { each_nearby }
import /src/reader { read_rulebook }
import ../support/language_model { all_texts, edits_between, random_language, random_letters }

test "the search finds each word within reach, once" (seed: u64) {
  var rng = random.new(seed)
  language = random_language(edit rng, has_irregulars: each(false, true))
  (_, reform) = language.reformed(edit rng, "last")
  source = language.source() + reform
  speller = Speller.compile(source)
  words = all_texts(6).filter(word => speller.accepts(word))

  grammar = Grammar.new(read_rulebook(source))
  for size in 0..=4 {
    word = random_letters(edit rng, size)
    for edits in 0..=2 {
      var found = List<(Text, Int)>(), steps = Int.max_value()
      expect each_nearby(
        grammar,
        Typed.new(word, grammar.book.similar, :as_listed, []),
        edits,
        edit steps,
        (near, cost) => { found.push((near, distance.edit_count(cost))) },
      )

      expected =
        words.map(near => (near, edits_between(word, near))).filter(pair => pair.1 <= edits)
      expect found.sorted() == expected.sorted()
    }
  }
}

test "pieces that drop all their letters make no word" {
  grammar = Grammar.new(read_rulebook("class n\nstems n a\nsuffix gone n -> n\nform drop a"))
  var found = List<Text>(), steps = 1000
  expect each_nearby(
    grammar,
    Typed.new("b", grammar.book.similar, :as_listed, []),
    2,
    edit steps,
    (near, _) => found.push(near),
  )
  expect found == ["a"]
}

test "corrections are the nearest words that aren't forbidden" (seed: u64) {
  var rng = random.new(seed)
  source = random_language(edit rng).source()
  unrestricted = Speller.compile(source)
  var allowed = List<Text>(), forbidden: List<Text> = [random_letters(edit rng, 3)]
  for word in all_texts(5) {
    if not unrestricted.accepts(word) or forbidden.has(word) { continue }
    if rng.below(3) == 0 { forbidden.push(word) } else { allowed.push(word) }
  }

  speller = Speller.compile("{source}forbid {forbidden.join(" ")}")
  for word in forbidden { expect not speller.accepts(word) }

  word = forbidden[0]
  distances = allowed.map(near => edits_between(word, near)).filter(edits => edits <= 2).sorted()
  expect speller.check(word) is :forbidden(found)
    and found.words.all(near => allowed.has(near))
    and Set.of(found.words).size == found.words.size
    and found.words.map(near => edits_between(word, near)) == distances.first_items(8)
}
