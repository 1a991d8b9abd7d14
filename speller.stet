// Checks words against the stems and rules that a language academy publishes.
//
// Text comes in as bytes and not as Str, because C's call would be stopped if a Str weren't UTF-8,
// and a document can hold anything.

import ./src/analysis { Analysis, analyze_current, is_accepted }
import ./src/apostrophe { Apostrophe, differ_only_in_kinds, kinds_in, restores }
import ./src/bad_rule { BadRule }
import ./src/construction { Construction }
import ./src/corrections { Corrections, Limits, corrections_for, default_limits }
import ./src/document { Span }
import ./src/grammar { Grammar }
import ./src/reader { read_rulebook }
import ./src/reform { Outdated }
import ./src/rule_lines { capitals_of, is_forbidden_by, lines_of }
import ./src/rulebook { Morph, Rulebook, Standard }
import ./src/rules {
  builds, ended_at, has_irregular, is_by_the_rules, is_forbidden, is_right, is_word,
}

// A compiled rulebook. It never changes, so any number of threads can use one at once.
pub type Speller { grammar: Grammar }

pub type Verdict =
  | accepted(Construction)
  // It was right until a reform replaced it.
  | outdated(Outdated)
  | forbidden(Corrections)
  // Any other mistake.
  | unknown(Corrections)
  | not_utf8

// Compiles the text of a rulebook, which isn't needed afterward.
export fn Speller.compile(source: [u8]) -> Speller fails BadRule {
  // The language's own capitals are just those that its `capital` lines give.
  claim if succeeds {
    result.grammar.book.capitals == capitals_of(lines_of(source), result.grammar.book.apostrophe)
  }

  // Each word of a `forbid` line is on the forbidden list, in each casing, and no other word is.
  claim if succeeds {
    every text: Text {
      result.grammar.book.forbidden.has(text)
        == is_forbidden_by(lines_of(source), text.bytes, result.grammar.book.apostrophe)
    }
  }

  Speller { grammar: Grammar.new(read_rulebook(source)) }
}

// Returns whether a word is right under the current spelling.
export fn Speller.accepts(self, word: [u8]) -> Bool {
  claim result == (word.utf8() is some(text) and is_right(@grammar.book, text))
  claim never panics
  claim terminates

  word.utf8() is some(text) and is_accepted(@grammar, text)
}

// Says how a word is built, or else what's wrong with it.
export fn Speller.check(self, word: [u8], limits: Limits = default_limits) -> Verdict {
  claim (result is :accepted(_)) == (word.utf8() is some(text) and is_right(@grammar.book, text))

  // The pieces are the rulebook's, they fit together, and they spell exactly the word.
  claim if result is :accepted(built) { is_by_the_rules(@grammar.book, built) }
  claim if result is :accepted(built) {
    if built.spell() returns spelled { spelled is some(text) and text.bytes == word }
  }

  claim (result is :forbidden(_))
    == (word.utf8() is some(text)
      and is_forbidden(@grammar.book, @grammar.book.apostrophe.applied(text)))
  claim (result is :not_utf8) == (word.utf8() is none)

  claim if result is :outdated(older) {
    word.utf8() is some(text)
      and ended_at(@grammar.book, @grammar.book.apostrophe.applied(text), older.reform)
      and not is_word(
        @grammar.book,
        @grammar.book.apostrophe.applied(text),
        @grammar.book.current_edition(),
      )
      and not is_forbidden(@grammar.book, @grammar.book.apostrophe.applied(text))
      and is_right(@grammar.book, older.new_spelling)
  }

  claim if result is :forbidden(found) | :unknown(found) {
    every correction in found.words { is_right(@grammar.book, correction) }
  }

  // A mistake that's right without its soft hyphens gets just that word.
  claim if result is :unknown(found) and limits.max_corrections > 0 and word.utf8() is some(text) {
    plain = text.replace("\u{ad}", "")
    if is_right(@grammar.book, plain) { found.words == [plain] }
  }

  claim never panics
  claim terminates

  text = word.utf8() else return :not_utf8
  match @standing_of(text) {
    :right(found) => {
      prove @grammar.book.apostrophe.applied(text).size > 0
      proof restores(utf8_chars(text.bytes), @grammar.book.apostrophe, kinds_in(text))
      prove every spelled: Text {
        if utf8_chars(spelled.bytes) == utf8_chars(text.bytes) { spelled.bytes == word }
      } by {
        utf8_back(spelled.bytes, text.bytes)
      }

      :accepted(Construction { ..found.describe(@grammar.book), apostrophes: kinds_in(text) })
    }
    :forbidden(mistake) => :forbidden(@correct(mistake, limits))
    :outdated(older) => :outdated(older)
    :unknown(mistake) => {
      plain = text.replace(soft_hyphen, "")
      if plain != text { return :unknown(@correct_hyphenated(plain, limits)) }
      :unknown(@correct(mistake, limits))
    }
  }
}

const soft_hyphen = "\u{ad}"

// A verdict, without the work of describing the word or correcting it.
type Standing = right(Analysis) | forbidden(Mistake) | outdated(Outdated) | unknown(Mistake)

// A wrong word with the rulebook's kind of apostrophe, and the kind that it's to be answered with.
type Mistake { letters: Text, kind: Apostrophe }

// The first of right, forbidden and outdated that fits the word is the one that it gets.
fn Speller.standing_of(self, text: Str) -> Standing {
  spec book = @grammar.book
  spec listed = book.apostrophe.applied(text)

  claim (result is :right(_)) == is_right(book, text)
  claim if result is :right(found) {
    found.explains(book, listed, Standard { edition: book.current_edition() })
  }

  claim (result is :forbidden(_)) == is_forbidden(book, listed)
  claim if result is :outdated(older) {
    ended_at(book, listed, older.reform) and is_right(book, older.new_spelling)
  }

  claim never panics
  claim terminates

  if analyze_current(@grammar, text) is some(found) { return :right(found) }

  letters = @grammar.book.apostrophe.apply(text)
  kind = kinds_in(text).first() else @grammar.book.apostrophe
  if @grammar.book.forbids(letters) { return :forbidden(Mistake { letters, kind }) }
  if reform.update(@grammar, letters) is some(older) {
    new_spelling = kind.apply(older.new_spelling)
    if is_accepted(@grammar, new_spelling) { return :outdated(Outdated { ..older, new_spelling }) }
  }

  :unknown(Mistake { letters, kind })
}

fn Speller.correct(self, mistake: Mistake, limits: Limits) -> Corrections {
  corrections_for(@grammar, mistake.letters, mistake.kind, limits)
}

// Takes a word whose soft hyphens have been taken out, since they aren't edits.
fn Speller.correct_hyphenated(self, plain: Str, limits: Limits) -> Corrections {
  claim every correction in result.words { is_right(@grammar.book, correction) }
  claim if limits.max_corrections > 0 and is_right(@grammar.book, plain) { result.words == [plain] }
  claim never panics
  claim terminates

  if limits.max_corrections == 0 { return Corrections { words: [], is_cut_short: false } }
  match @standing_of(plain) {
    :right(_) => Corrections { words: [plain], is_cut_short: false }
    :outdated(older) => Corrections { words: [older.new_spelling], is_cut_short: false }
    :forbidden(mistake) | :unknown(mistake) => @correct(mistake, limits)
  }
}

// Returns where the first word in `text` is, as the plain `first_word` does. But an apostrophe just
// before or after it is part of it, if the word is then right, forbidden or an older spelling. Both
// apostrophes are tried, then the last alone, and then the first alone.
export fn Speller.first_word(self, text: [u8]) -> Span? {
  claim if result is some(span) { span.start < span.end <= text.size }
  claim never panics

  bare = try document.first_word(text)

  // This spares most languages three more checks of each word in quotation marks.
  if not @grammar.has_outer_apostrophe { return bare }

  wide = document.with_apostrophes(text, bare)
  (has_first, has_last) = (wide.start < bare.start, bare.end < wide.end)
  if has_first and has_last and @knows(text[wide.start..wide.end]) { return wide }
  if has_last and @knows(text[bare.start..wide.end]) { return Span { ..bare, end: wide.end } }
  if has_first and @knows(text[wide.start..bare.end]) { return Span { ..bare, start: wide.start } }
  bare
}

fn Speller.knows(self, word: [u8]) -> Bool {
  word.utf8() is some(text) and @standing_of(text) is not :unknown(_)
}

// A word that a rulebook's text forbids is never accepted, whatever else the rulebook says.
pub proof fn forbid_lines_are_obeyed(source: [u8], word: Text, limits: Limits) {
  claim if Speller.compile(source) returns speller {
    kind = speller.grammar.book.apostrophe
    if is_forbidden_by(lines_of(source), kind.applied(word).bytes, kind) {
      (if speller.accepts(word.bytes) returns is_right_word { not is_right_word })
        and if speller.check(word.bytes, limits) returns verdict { verdict is :forbidden(_) }
    }
  }
}

// Changing any of a word's apostrophes to the other kind never changes whether it's right.
pub proof fn either_apostrophe_will_do(
  speller: Speller,
  word: Text,
  changed: Text,
  limits: Limits,
) {
  require differ_only_in_kinds(utf8_chars(word.bytes), utf8_chars(changed.bytes))
  claim speller.accepts(word.bytes) == speller.accepts(changed.bytes)
  claim (speller.check(word.bytes, limits) is :accepted(_))
    == (speller.check(changed.bytes, limits) is :accepted(_))

  kind = speller.grammar.book.apostrophe
  prove kind.applied_to_points(utf8_chars(word.bytes))
    == kind.applied_to_points(utf8_chars(changed.bytes))
}

// However today's rules build a word, a suffix never has its regular form right after a stem that
// it's irregular with, and each irregular form in the word is one that's listed today.
pub proof fn irregular_lines_are_obeyed(book: Rulebook, morphs: [Morph], at: Int) {
  spec today = book.current_edition()

  require builds(book, morphs, Standard { edition: today }), 0 <= at < morphs.size

  claim if morphs[at] is :irregular(id) { book.irregulars[id].period.has(today) }
  claim if morphs.get(at - 1) is some(:stem(stem))
      and morphs[at] is :form(id)
      and book.affix_of(id).role is :suffix {
    not has_irregular(book, stem, book.forms[id].affix, today)
  }
}
