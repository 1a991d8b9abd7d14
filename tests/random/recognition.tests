// Compares the words that are accepted, and their constructions, with those that the model builds.

import random
import /speller { Speller }
import ../support/language_model { Language, all_lists, all_texts, joins_of, random_language }

fn stem_count(language: Language, recipe: [Int]) -> Int {
  recipe.count(at => language.rules[at].kind is :stem)
}

test "every word that the rules build is accepted, with its simplest construction" (seed: u64) {
  var rng = random.new(seed)
  language = random_language(edit rng, has_irregulars: each(false, true))
  speller = Speller.compile(language.source())
  for recipe in all_lists(language.rules.size, 4) {
    for joins in language.all_joins(recipe) {
      word = language.word_of(recipe, joins) else continue
      expect speller.check(word) is :accepted(built)
        and (built.pieces.count(piece => piece.kind is :stem), built.pieces.size)
          <= (stem_count(language, recipe), recipe.size)
    }
  }
}

test "only what the rules build is accepted" (seed: u64) {
  var rng = random.new(seed)
  language = random_language(edit rng, has_irregulars: each(false, true))
  speller = Speller.compile(language.source())
  for word in all_texts(5) {
    :accepted(built) = speller.check(word) else continue
    recipe = language.recipe_of(built)
    expect language.word_of(recipe, joins_of(built)) == word
      and language.class_of(recipe) == built.word_class

    places = language.irregular_places(recipe)
    for at, piece in built.pieces {
      expect piece.is_irregular == (places.has(at) or places.has(at - 1))
    }
  }
}
