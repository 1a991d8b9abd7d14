// A word stays the same word, however often its letters change. The words here are bare stems,
// which the model knows by number, so it can't take one for another that's written alike. They're
// so short that they keep taking each other's spellings.

import random
import /speller { Speller }
import ../support/helpers { no_corrections }
import ../support/language_model { casings_of, pick, upper }

const spellings: List<Text> = ["a", "b", "ab", "Ab", "ba", "Ba", "éa"]
const stem_count = 4
const reform_count = 4

// A `replace` line, whose new word is this stem.
data Replacement { old_word: Text, stem: Int, since: Int }

// `stems` has the spelling of each stem, in each edition.
data Lexicon { source: Text, stems: List<List<Text>>, replacements: List<Replacement> = [] }

fn random_lexicon(edit rng: random.Rng) -> Lexicon {
  var stems = copy spellings
  rng.shuffle(edit stems)
  stems.truncate(stem_count)
  var lexicon = Lexicon { source: "class n\nstems n {stems.join(" ")}\n", stems: [stems] }
  for since in 1..=reform_count {
    respelled = rng.below(stem_count)
    text = pick(edit rng, spellings.filter(spelling => not stems.has(spelling)))
    lexicon.source.add("reform {since}\nrespell n {stems[respelled]} {text}\n")
    stems[respelled] = text
    lexicon.stems.push(stems)

    // No `replace` line overlaps or undoes another. all_rules_at_once.tests has those that do.
    (old_word, stem) = (pick(edit rng, spellings), rng.below(stem_count))
    words = lexicon.replacements.map(replacement => replacement.old_word) + [old_word, stems[stem]]
    if Set.of(words.map(word => upper(word))).size == words.size {
      lexicon.source.add("replace {old_word} {stems[stem]}\n")
      lexicon.replacements.push(Replacement { old_word, stem, since })
    }
  }

  lexicon
}

// A stem in an edition, with a position in `casings_of`.
data Word { stem: Int, edition: Int, casing: Int }

fn Lexicon.written(self, word: Word) -> Text {
  casings_of(@stems[word.edition][word.stem])[word.casing]
}

// One of the reforms from `first` to `last` respells a stem so that it can be written this way.
fn Lexicon.gives(self, text: Str, first: Int, last: Int) -> Bool {
  for edition in first..=last {
    new_stems = @stems[edition].filter(stem => not @stems[edition - 1].has(stem))
    if new_stems.any(stem => casings_of(stem).has(text)) { return true }
  }

  false
}

fn Lexicon.in_place_of(self, text: Str, edition: Int) -> Word? {
  for replacement in @replacements {
    if replacement.since <= edition
        and not @gives(text, replacement.since + 1, edition)
        and casings_of(replacement.old_word).find(text) is some(casing) {
      return Word { stem: replacement.stem, edition: replacement.since, casing }
    }
  }

  none
}

// A replacement holds again if its own word hasn't come back, and the words that were given with
// this spelling have all gone.
fn Lexicon.again_in_place_of(self, text: Str, edition: Int) -> Word? {
  for replacement in @replacements {
    casing = casings_of(replacement.old_word).find(text) else continue
    var given = List<Text>()
    for later in replacement.since + 1..=edition {
      given.append(@stems[later].filter(stem => not @stems[later - 1].has(stem)))
    }

    alike = given.filter(stem => casings_of(stem).has(text))
    if not alike.is_empty()
        and not alike.any(stem => stem == replacement.old_word or @stems[edition].has(stem)) {
      return Word { stem: replacement.stem, edition: replacement.since, casing }
    }
  }

  none
}

// Returns none if the reforms lead in a circle.
fn Lexicon.today(self, first: Word) -> Text? {
  var word = first, seen = List<Word>()
  while word.edition < reform_count {
    if seen.has(word) { return none }
    seen.push(word)
    kept = Word { ..word, edition: word.edition + 1 }
    next = @in_place_of(@written(word), kept.edition)
      else @in_place_of(@written(kept), kept.edition)
      else @again_in_place_of(@written(kept), kept.edition)
      else kept
    word = Word { ..next, casing: max(word.casing, next.casing) }
  }

  @written(word)
}

// Returns all that a writer could have meant by a spelling, when it was last right.
fn Lexicon.meanings(self, text: Str) -> List<Word> {
  for edition in reverse 0..=reform_count {
    if @in_place_of(text, edition) is some(word) { return [word] }
    if @again_in_place_of(text, edition) is not none { continue }
    for casing in 0..3 {
      words = List
        .filled_by(stem_count, stem => Word { stem, edition, casing })
        .filter(word => @written(word) == text)
      if not words.is_empty() { return words }
    }
  }

  []
}

test "an older spelling is updated to the same word, in the writer's capitals" (seed: u64) {
  var rng = random.new(seed)
  lexicon = random_lexicon(edit rng)
  speller = Speller.compile(lexicon.source)
  for text in spellings.flat_map(spelling => casings_of(spelling)) {
    answer: Text? = match speller.check(text, no_corrections) {
      :accepted(_) => text
      :outdated(older) => older.new_spelling
      else => none
    }

    expected = lexicon.meanings(text).map(word => lexicon.today(word))
    if expected.is_empty() { expect answer is none } else { expect expected.has(answer) }
  }
}
