// An accent may be part of a stem's letter or be added by a suffix, so one word has many spellings
// that look the same.

import random
import /speller { Speller }
import /src/casing { Casing }
import /src/reader { read_rulebook }
import /src/corrections { Limits, default_limits }
import ./support/helpers { compiled, corrections_of, no_corrections, updated, velmish }
import ./support/language_model { pick }

// There's no one letter for a capital ǰ.
const accent_suffixes = """
  class n
  stems n j la lo
  suffix acute n -> n
    form add \u{301}
  suffix caron n -> n
    form add \u{30c}
  link joint n + n -> n
    form
  """

test "a forbidden word with a separate accent is rejected in capitals too" {
  speller = compiled("{accent_suffixes}\nforbid \u{1f0}la")
  expect speller.check(each("j\u{30c}la", "J\u{30c}la", "J\u{30c}LA")) is :forbidden(_)
}

test "a replaced word is outdated, even if it's built from a separate accent" {
  source = "{accent_suffixes}\nreform 1\nreplace lá lo"
  expect updated(compiled(source), "la\u{301}") == "lo since 1"
    and updated(compiled(source), "LA\u{301}") == "LO since 1"
}

test "a word with a separate accent is corrected to the composed one" {
  expect corrections_of(velmish(), "sko\u{308}l", 1) == ["sköl"]
}

test "a word that's built from separate accents is offered as a correction" {
  expect compiled(accent_suffixes).check("la\u{301}lo\u{301}x") is :unknown(found)
    and found.words.has("la\u{301}lo\u{301}")
}

// Each row has the ways to write one letter. There's no one character for the capitals of ǰ and ΐ,
// while there's one for the capital of the dotted i, and not for the letter itself.
const letters: List<List<Text>> = [
  ["b"],
  ["é", "e\u{301}"],
  ["ệ", "ẹ\u{302}", "ê\u{323}", "e\u{302}\u{323}"],
  ["ǰ", "j\u{30c}"],
  ["ΐ", "ϊ\u{301}", "ι\u{308}\u{301}"],
  ["ᾳ", "α\u{345}"],
  ["i\u{307}"],
  ["î", "i\u{302}"],
  ["간", "가\u{11ab}"],
]

fn language() -> Text {
  var source = "class n\nlink joint n + n -> n\nform\n", accents = Set<Char>()
  for way in letters.flat_map(ways => ways) {
    chars = way.char_list()
    source.add("stems n {chars[0]}\n")
    accents.extend(chars[1..])
  }

  for accent in accents {
    source.add("suffix s{Int(accent)} n -> n\nform add {accent}\n")
  }

  source
}

// These take accents off, add them, and give several letters. No two rows get the same capitals.
const capital_lines: List<Text> = [
  "",
  "capital é E\ncapital ΐ Ϊ\n",
  "capital é EH É\ncapital ệ Ẹ\ncapital ǰ J\n",
  "capital i İ\ncapital ᾳ ΑΙ ᾼ\ncapital ǰ J\u{30c}\ncapital b BB Bb\n",
]

// Returns positions in `letters`.
fn random_word(edit rng: random.Rng) -> List<Int> {
  size = 1 + rng.below(3)
  List.filled_by(size, _ => rng.below(letters.size))
}

fn any_spelling(edit rng: random.Rng, word: [Int]) -> Text {
  word.map(letter => pick(edit rng, letters[letter])).join("")
}

test "forbid and replace cover a word however it's written, and no other word" (seed: u64) {
  var rng = random.new(seed)
  word = random_word(edit rng)
  listed = any_spelling(edit rng, word)
  source = each(capital_lines) + language()
  capitals = read_rulebook(source).book.capitals
  forbidding = Speller.compile("{source}forbid {listed}")
  replacing = Speller.compile("{source}reform 1\nreplace {listed} bbbb")
  for casing in Casing.all {
    written = casing.apply(any_spelling(edit rng, word), capitals)
    expect forbidding.check(written, no_corrections) is :forbidden(_)
    expect replacing.check(written, no_corrections) is :outdated(older)
      and Casing.all.any(given => older.new_spelling == given.apply("bbbb", capitals))

    other = random_word(edit rng)
    if other == word { continue }
    right = casing.apply(any_spelling(edit rng, other), capitals)
    expect forbidding.accepts(right) and replacing.accepts(right)
  }
}

test "a word that a reform brings back isn't still replaced, however it's written" (seed: u64) {
  var rng = random.new(seed)
  word = random_word(edit rng)
  (listed, given) = (any_spelling(edit rng, word), any_spelling(edit rng, word))
  stem = given[..given.char_list()[0].utf8_size()]
  form = if stem == given { "form" } else { "form add {given[stem.size..]}" }
  gives = pick(edit rng, [
    "stems n {given}",
    "respell n x {given}",
    "stems n {given}\nreplace x {given}",
    "irregular n x rest {given}",
    "regular n {stem} rest",
  ])

  // The rules build every spelling of the word, or hardly any.
  builds_all = each(false, true)
  source = each(capital_lines)
    + (if builds_all { language() } else { "class n\n" })
    + "class end\nstems n x y {stem}\nsuffix rest n -> end\n{form}\nirregular n {stem} rest\n"
    + "reform 1\nreplace {listed} y\nreform 2\n{gives}"
  capitals = read_rulebook(source).book.capitals
  speller = Speller.compile(source)
  for casing in Casing.all {
    verdict = speller.check(casing.apply(any_spelling(edit rng, word), capitals), no_corrections)
    expect verdict is :accepted(_) or verdict is :unknown(_) and not builds_all
  }
}

test "a word with two stray letters is corrected, however it's written" (seed: u64) {
  var rng = random.new(seed)
  word = random_word(edit rng)
  meant = any_spelling(edit rng, word)
  var typed = meant.char_list()
  for _ in 0..2 {
    at = rng.below(typed.size + 1)
    typed.insert(at, 'x')
  }

  limits = Limits { ..default_limits, max_corrections: 1_000_000 }
  verdict = Speller.compile(language()).check(typed.map(letter => "{letter}").join(""), limits)
  expect verdict is :unknown(found) and found.words.has(meant)
}
