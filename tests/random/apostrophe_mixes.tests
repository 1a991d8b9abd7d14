// Any mix of the two apostrophes has to act as one ordinary letter that has no capital. The other
// tests check ordinary letters against the model.

import random
import /speller { Speller, Verdict }
import ../support/helpers { corrections_of, no_corrections }
import ../support/history_model { random_history }
import ../support/language_model { all_texts, pick }

// Puts an apostrophe of either kind in place of each `letter`.
fn mixed(edit rng: random.Rng, text: Str, letter: Str) -> Text {
  text.chars
    .map(char => if "{char}" == letter { Text(pick(edit rng, ["'", "’"])) } else { "{char}" })
    .join("")
}

fn first_kind(text: Str) -> Text? { "{try text.chars.first_where(char => char is '\'' | '’')}" }

fn refused_line(source: Str) -> Int? {
  _ = Speller.compile(source) catch e { return e.line }
  none
}

// Returns what a verdict says, apart from its corrections.
fn summary(verdict: Verdict) -> Text {
  match verdict {
    :accepted(built) => "{built.casing} {built.pieces.count(piece => piece.kind is :stem)}"
    :outdated(older) => "{older.new_spelling} since {older.reform}"
    :forbidden(_) => "forbidden"
    :unknown(_) => "unknown"
    :not_utf8 => "not UTF-8"
  }
}

test "a mix of apostrophes gets the verdicts that one ordinary letter would" (seed: u64) {
  var rng = random.new(seed)
  has_own_capitals = rng.below(2) == 0
  history = random_history(edit rng, 3, has_own_capitals, has_irregulars: true)

  // In place of É, the apostrophe is also part of the language's own capitals.
  letter = pick(edit rng, ["é", "É"])
  source = mixed(edit rng, history.source, letter)

  // Which of two equally simple constructions is found depends on the letters' order and their size
  // in bytes, so the ordinary letter has those of the rulebook's kind. No letter sorts like the
  // straight one, but that's never changed if there's no curly one about.
  listed_kind = first_kind(source) else "'"
  ordinary = if listed_kind == "’" { "あ" } else { "'" }
  plain_source = history.source.replace(letter, ordinary)

  // Without its capital, a letter may now and then leave a word replaced twice.
  expect refused_line(source) == refused_line(plain_source)
  if refused_line(source) is not none { return }

  plain = Speller.compile(plain_source)
  speller = Speller.compile(source)
  for text in all_texts(3, has_capitals: true) {
    plain_word = text.replace(letter, ordinary)
    word = mixed(edit rng, text, letter)
    kind = first_kind(word) else listed_kind
    verdict = speller.check(word, no_corrections)
    expect summary(verdict)
      == summary(plain.check(plain_word, no_corrections)).replace(ordinary, kind)
    expect speller.accepts(word) == plain.accepts(plain_word)
    if verdict is :accepted(built) { expect built.spell() == word }
    if rng.below(100) > 0 { continue }

    found = corrections_of(speller, word, 1_000_000) else []
    plain_found = corrections_of(plain, plain_word, 1_000_000) else []
    wanted = plain_found.map(meant => meant.replace(ordinary, kind))
    expect if kind == listed_kind { found == wanted } else { found.sorted() == wanted.sorted() }
  }
}
