// The life of a word that a `replace` line replaces, in the order of the functions below:
// 1. From its reform on, the word is replaced in each of its casings (`replace`).
// 2. That ends for a spelling as soon as a later reform gives any word that has it (`give`).
// 3. If that word only looks like the replaced one, as the name Paa looks like paa with a capital,
//    the replacement resumes in each edition that no longer builds it (`finish`).
// 4. A speller looks up what holds in an edition (`find`), and keeps nothing else.

import unicode
import ./analysis { find_pieces }
import ./bad_rule { BadRule }
import ./casing { Capital, Casing, differ_only_in_capitals }
import ./grammar { Grammar }
import ./rulebook { Edition, Period, Rulebook, Standard }
import ./rules { is_replaced_among, is_replaced_under }
import ./word_lists { aliases_of, list_entries }

// A `replace` line, for one casing of its old word and one run of editions in which it holds.
pub data Replacement {
  old_word: Text,
  // It's as the line lists it, since with capitals it could pass for another word.
  new_word: Text,
  casing: Casing,
  line: Size,
  made_in: Edition,
  period: Period,
}

fn Replacement.is_resumed(self) -> Bool { @period.since > @made_in }

// Each old word is here in every casing.
pub type Replacements { pub readonly by_spelling: Map<Text, List<Replacement>> = Map() }

pub fn Replacements.new() -> Replacements { Replacements {} }

fn Replacements.add(edit self, spelling: Str, take replacement: Replacement) {
  @by_spelling.get_or_insert(spelling, []).push(replacement)
}

// What the lines of a rulebook have replaced and given so far. Its methods take the rulebook as far
// as it has been read.
pub type ReplacementLog {
  pub readonly replacements: Replacements = Replacements {},
  // The words that have ended a replacement, by the spelling that they share, oldest first.
  given: Map<Text, List<Given>> = Map(),
  // The words that this reform replaces though an earlier one has, each with its line.
  replaced_again: List<(Text, Size)> = [],
}

data Given { word: Text, edition: Edition }

pub fn ReplacementLog.new() -> ReplacementLog { ReplacementLog {} }

pub fn ReplacementLog.replace(edit self, old_word: Str, new_word: Str, line: Size, book: Rulebook)
    fails BadRule {
  edition = book.current_edition()
  if @replacements.find(old_word, edition, book.capitals) is some(earlier) {
    if earlier.made_in == edition { fail already_replaced(old_word, line) }
    @replaced_again.push((old_word, line))
  }

  // The old word is rejected in every casing, which would take the new one with it.
  if differ_only_in_capitals(old_word, new_word, book.capitals) {
    fail BadRule { line, message: "to change only a word's capitals, respell its stem" }
  }

  @give(new_word, book)
  new_spellings = Casing.all.map(casing => casing.apply(new_word, book.capitals))
  for casing in Casing.all {
    // Two words may look the same in a language's own capitals, and that spelling stays right.
    if new_spellings.has(casing.apply(old_word, book.capitals)) { continue }

    period = book.from_now()
    for spelling in list_entries(old_word, casing, book.capitals) {
      @replacements.add(spelling, Replacement {
        old_word,
        new_word,
        casing,
        line,
        made_in: edition,
        period,
      })
    }
  }
}

// Takes a word that a line lists, and ends the earlier reforms' replacements of its casings.
pub fn ReplacementLog.give(edit self, word: Str, book: Rulebook) { @give_as(word, word, book) }

// The same for a word that's built, whose suffix may add a separate accent. Replaced words are
// listed in NFC.
pub fn ReplacementLog.give_built(edit self, word: Str, book: Rulebook) {
  @give_as(word, word, book)
  @give_as(word, unicode.nfc(word), book)
}

fn ReplacementLog.give_as(edit self, word: Str, written: Str, book: Rulebook) {
  // This saves putting all of the first edition's stems into capitals.
  if @replacements.by_spelling.is_empty() { return }

  edition = book.current_edition()
  for casing in Casing.all {
    for spelling in list_entries(written, casing, book.capitals) {
      edit listed = @replacements.by_spelling.get(spelling) else continue
      for edit each in listed {
        if each.made_in < edition and each.period.until is none { each.period.until = edition }
      }

      @given.get_or_insert(spelling, []).push_unique(Given { word, edition })
    }
  }
}

// A word can only be replaced again by a reform that gives it, which a later line may do.
pub fn ReplacementLog.end_reform(edit self, book: Rulebook) fails BadRule {
  for (word, line) in @replaced_again {
    if @replacements.find(word, book.current_edition(), book.capitals) is some(holding)
        and holding.line != line {
      fail already_replaced(word, line)
    }
  }

  @replaced_again.clear()
}

fn already_replaced(word: Str, line: Size) -> BadRule {
  BadRule { line, message: "`{word}` is already replaced" }
}

// Does what has to wait until every line is read, since it takes a grammar to see which words an
// edition builds. It doesn't look at the grammar's own replacements.
pub fn ReplacementLog.finish(take self, grammar: Grammar) -> Replacements fails BadRule {
  @refuse_unbuilt_new_words(grammar)

  var replacements = take @replacements
  for spelling, given in @given {
    edit listed = replacements.by_spelling[spelling]
    resumed = listed.flat_map(ended => {
      periods_resumed(ended, given, grammar).map(period => Replacement { ..ended, period })
    })

    listed.append(resumed)
  }

  replacements
}

// If a reform didn't accept its new word, the old one would silently pass for a mistake.
fn ReplacementLog.refuse_unbuilt_new_words(self, grammar: Grammar) {
  capitals = grammar.book.capitals
  for _, listed in @replacements.by_spelling {
    for each in listed {
      word = each.casing.apply(each.new_word, capitals)
      if @replacements.find(word, each.made_in, capitals) is not none
          or find_pieces(grammar, word, Standard { edition: each.made_in }) is none {
        fail BadRule { line: each.line, message: "`{word}` isn't a word after this reform" }
      }
    }
  }
}

// Takes the words that were given with a replaced spelling. The replacement holds again wherever
// those that came after it have all gone, until the replaced word itself is given.
fn periods_resumed(ended: Replacement, given: [Given], grammar: Grammar) -> List<Period> {
  later = given.filter(each => each.edition > ended.made_in)
  first = later.first() else return []
  end = later.first_where(each => unicode.nfc(each.word) == ended.old_word)?.edition
    else grammar.book.current_edition() + 1

  var periods = List<Period>()
  for edition in first.edition + 1..end {
    if later.any(each => each.is_still_built(edition, grammar)) { continue }
    if edit periods.last() is some(last) and last.until == edition {
      last.until = edition + 1
    } else {
      periods.push(Period { since: edition, until: edition + 1 })
    }
  }

  periods
}

// A name has gone if its letters can now only be built by giving another word capitals.
fn Given.is_still_built(self, edition: Edition, grammar: Grammar) -> Bool {
  @edition <= edition
    and find_pieces(grammar, @word, Standard { edition }) is some(now)
    and find_pieces(grammar, @word, Standard { edition: @edition }) is some(at_first)
    and not now.casing.is_stronger_than(at_first.casing)
}

// Returns the replacement that holds for a spelling in an edition, however its accents are written.
pub fn Replacements.find(
  self,
  spelling: Str,
  edition: Edition,
  capitals: [Capital],
) -> read Replacement? {
  from self
  claim (result is not none) == is_replaced_among(self, spelling, edition, capitals)

  if @find_under(spelling, edition) is some(found) { return found }
  for alias in aliases_of(spelling, capitals) {
    if @find_under(alias, edition) is some(found) { return found }
  }

  none
}

// Like `find`, for the word that had this spelling in the edition `written_in`. A replacement that
// has resumed since then did so because that word has gone, so it isn't that word's.
pub fn Replacements.find_for_word(
  self,
  spelling: Str,
  written_in: Edition,
  edition: Edition,
  capitals: [Capital],
) -> read Replacement? {
  from self

  found = try @find(spelling, edition, capitals)
  if found.is_resumed() and found.period.since > written_in { none } else { found }
}

fn Replacements.find_under(self, spelling: Str, edition: Edition) -> read Replacement? {
  from self
  claim (result is not none) == is_replaced_under(self, spelling, edition)

  var winner: read Replacement? = none
  for each in try @by_spelling.get(spelling) {
    if not each.period.has(edition) { continue }
    if winner is some(best) and not each.wins_over(best) { continue }
    winner = each
  }

  winner
}

// Several may hold for one spelling, as the name Rosa's and the word rosa's both do for ROSA.
fn Replacement.wins_over(self, other: Replacement) -> Bool {
  // One that has held ever since its reform wins over one that has resumed.
  if @is_resumed() != other.is_resumed() { return other.is_resumed() }

  // Of two that have resumed, the later reform's wins.
  if @is_resumed() and @made_in != other.made_in { return @made_in > other.made_in }

  // Otherwise it's the first line, in its casing with the fewest capitals.
  if @line != other.line { return @line < other.line }
  other.casing.is_stronger_than(@casing)
}
