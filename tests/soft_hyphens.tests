// A hyphenated document may have any number of soft hyphens, anywhere in a word. The other tests
// check words that have none against the model.

import random
import /speller { Speller }
import /src/corrections { Corrections, Limits, default_limits }
import ./support/helpers { compiled, corrections_of, velmish }
import ./support/history_model { random_history }
import ./support/language_model { all_texts, pick }

// A tilde stands for a soft hyphen.
fn offered_for(word: Str, limits: Limits = default_limits) -> Corrections? {
  :unknown(found) = velmish().check(word.replace("~", "\u{ad}"), limits) else return none
  found
}

test "a hyphenated word's only correction is the word, or else today's spelling of it" {
  (word, meant) = each(
    ("ro~se~da~ler", "rosedaler"),
    ("Ro~se~da~ler", "Rosedaler"),
    ("tal~land", "talland"),
    ("qvar~nen", "kvernen"),
    ("~i’~~morgon~", "i’morgon"),
  )

  limits = Limits { max_corrections: each(1, 8), max_steps: each(0, default_limits.max_steps) }
  expect offered_for(word, limits) == Corrections { words: [meant], is_cut_short: false }
  expect offered_for(word, Limits { ..limits, max_corrections: 0 })
    == Corrections { words: [], is_cut_short: false }
}

test "any other hyphenated word gets the corrections that it would without its soft hyphens" {
  limits = Limits { ..default_limits, max_corrections: 3 }
  expect offered_for("vind~fisk", limits)?.words == ["vindsfisk", "mildfisk", "sinefisk"]
  expect offered_for("us~tor", limits)?.words == ["stor", "dator", "unustor"]
  expect offered_for("Hus~mu~ser~na", limits)?.words == ["Husmössen", "Hushuserna", "Husljuserna"]
  expect offered_for("~~~", limits) is some(found)
    and found.words == corrections_of(velmish(), "", 3)
}

test "a hyphenated word isn't offered its replacement if it's forbidden too" {
  lines = "class n / stems n kat mat hund / reform 1 / replace kat hund"
  expect compiled(lines).check("k\u{ad}at") is :unknown(found) and found.words == ["hund"]

  speller = compiled("{lines} / forbid kat")
  expect speller.check("kat") is :forbidden(found) and found.words == ["mat"]
  expect speller.check("k\u{ad}at") is :unknown(found) and found.words == ["mat"]
}

test "a soft hyphen may stand between a letter and its accent" {
  word = "sko\u{ad}\u{308}l"
  expect velmish().first_word(word) is some(span) and (span.start, span.end) == (0, word.size)
  expect offered_for(word) is some(found) and found.words[..3] == ["sköl", "skölen", "sköler"]
}

fn hyphenated(edit rng: random.Rng, word: Str) -> Text {
  var chars = word.char_list()
  for _ in 0..=rng.below(5) {
    at = rng.below(chars.size + 1)
    chars.insert(at, '\u{ad}')
  }

  chars.map(char => "{char}").join("")
}

fn just(word: Str, limits: Limits) -> Corrections {
  Corrections { words: if limits.max_corrections > 0 { [word] } else { [] }, is_cut_short: false }
}

test "a hyphenated word is unknown, and is offered what the plain word is or gets" (seed: u64) {
  var rng = random.new(seed)
  has_own_capitals = rng.below(2) == 0
  history = random_history(edit rng, 3, has_own_capitals, has_irregulars: true)
  speller = Speller.compile(history.source)
  for word in all_texts(3, has_capitals: true) {
    limits = Limits {
      max_corrections: u32(rng.below(3)),
      max_steps: pick(edit rng, [0, 30, default_limits.max_steps]),
    }

    expected = match speller.check(word, limits) {
      :accepted(_) => just(word, limits)
      :outdated(older) => just(older.new_spelling, limits)
      :forbidden(found) | :unknown(found) => found
      :not_utf8 => panic("a text is UTF-8")
    }

    expect speller.check(hyphenated(edit rng, word), limits) is :unknown(found)
      and found == expected
  }
}

test "a word that's right without its soft hyphens keeps each apostrophe as it was written" {
  speller = Speller.compile("class n\nstems n rock'n'roll\nreform 1\nreplace rok'n'rol rock'n'roll")
  expect speller.check("rock’n'\u{ad}roll") is :unknown(found) and found.words == ["rock’n'roll"]
  expect speller.check("rok’n'\u{ad}rol") is :unknown(found) and found.words == ["rock’n’roll"]
}
