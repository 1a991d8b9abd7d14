// Finds the pieces that a word is made of.

import ./casing { Casing, encoded, one_more_letter }
import ./construction { Construction }
import ./faithful { finishes_word, follows_rules, leads_to, starts_out }
import ./grammar { Entry, Grammar, State, is_state }
import ./rulebook { ClassId, Edition, Morph, Rulebook }
import ./rules { builds, class_of, is_word, pieces_of, spells }
import ./trie { NodeId, Trie }

pub data Analysis { morphs: List<Morph>, class: ClassId, casing: Casing }

pub fn Analysis.describe(self, book: Rulebook) -> Construction {
  claim result.pieces == pieces_of(book, @morphs) and result.casing == @casing
  claim result.word_class == book.classes[@class].name

  Construction {
    pieces: @morphs.map(morph => book.describe(morph)),
    word_class: book.classes[@class].name,
    casing: @casing,
  }
}

// The edition's rules build the word from these pieces, in this class and this casing.
pub spec fn Analysis.explains(self, book: Rulebook, word: Str, edition: Edition) -> Bool {
  builds(book, @morphs, edition)
    and spells(book, @morphs, @casing, word.bytes)
    and Int(@class) == class_of(book, @morphs)
}

// One way to read the first `at` bytes of the word.
type Reading {
  at: Size = 0,
  state: State = :start,
  stems: Size = 0,
  pieces: Size = 0,
  // The reading that this one adds a piece to, and that piece.
  source: (Size, Morph)? = none,
  // All of its pieces, and what they leave of their listed letters.
  morphs: ProofOnly<List<Morph>> = proof_only([]),
  letters: ProofOnly<List<u8>> = proof_only([]),
}

spec fn Reading.is_of(self, book: Rulebook, word: Str, edition: Edition, casing: Casing) -> Bool {
  is_state(book, @state)
    and leads_to(book, @morphs, @letters, @state, edition)
    and matches_up_to(word, @at, casing, @letters)
    and @stems <= @pieces
}

// In this casing, the letters are the word's first `at` bytes.
spec fn matches_up_to(word: Str, at: Int, casing: Casing, letters: [u8]) -> Bool {
  0 <= at <= word.size
    and is_utf8(letters)
    and casing.applied(letters) == word.bytes[..at]
    and (at == 0) == (letters.size == 0)
}

spec fn Reading.grows_from(self, kept: [Reading]) -> Bool {
  (earlier, morph) = @source else return @morphs.size == 0 and @pieces == 0
  earlier < kept.size and @morphs == kept[earlier].morphs + [morph] and @pieces <= earlier + 1
}

// Returns none unless the word is right today.
pub fn analyze_current(grammar: Grammar, word: Str) -> Analysis? {
  claim if result is some(found) {
    found.explains(grammar.book, word, grammar.book.current_edition())
  }

  if grammar.book.forbids(word) { return none }
  analyze(grammar, word, grammar.book.current_edition())
}

pub fn is_accepted(grammar: Grammar, word: Str) -> Bool {
  analyze_current(grammar, word) is not none
}

// Returns none if the edition's rules don't build the word, or it has replaced it. The word as it's
// written is preferred to one that has been given capitals.
pub fn analyze(grammar: Grammar, word: Str, edition: Edition) -> Analysis? {
  claim if result is some(found) {
    found.explains(grammar.book, word, edition) and is_word(grammar.book, word, edition)
  }

  if word.is_empty() or grammar.book.replacement(word, edition) is not none { return none }
  for casing in Casing.all {
    if analyze_as(grammar, word, edition, casing) is some(found) { return found }
  }

  none
}

// Returns the analysis with the fewest stems, and then the fewest pieces.
//
// Readings are taken up in the order of their positions, and the simplest first. Only the first to
// reach a state at a position is extended, so the time is linear in the word's length, however many
// ways there are to split it.
fn analyze_as(grammar: Grammar, word: Str, edition: Edition, casing: Casing) -> Analysis? {
  claim if result is some(found) { found.explains(grammar.book, word, edition) }

  var waiting = Heap<Reading>(), kept = List<Reading>(), first_here = 0, walks = List<Walk>()
  proof starts_out(grammar.book, edition)
  waiting.push(Reading {}, comes_first)
  while waiting.pop(comes_first) is some(reading) {
    invariant 0 <= first_here <= kept.size and walks.is_empty()
    invariant every each in waiting.items() {
      each.is_of(grammar.book, word, edition, casing) and each.grows_from(kept)
    }

    invariant every each in kept { each.grows_from(kept) }

    if kept.last() is some(last) and last.at < reading.at { first_here = kept.size }
    if kept[first_here..].any(other => other.state == reading.state) { continue }
    if reading.at == word.size and grammar.finished_class(reading.state) is some(class) {
      proof finishes_word(grammar, reading.morphs, reading.letters, reading.state, casing, edition)
      return Analysis { morphs: trace_back(kept, reading), class, casing }
    }

    kept.push(reading)
    extend_last(kept, edit waiting, edit walks, grammar, word, edition, casing)
  }

  none
}

// A node of a trie, and the position in the word that its letters reach. A capital can match more
// than one listed letter, so a walk through a trie may branch.
type Walk = (NodeId, Size)

// Adds a reading for each piece that can come after the last one that was kept. `walks` is only
// there to be reused.
fn extend_last(
  kept: [Reading],
  edit waiting: Heap<Reading>,
  edit walks: List<Walk>,
  grammar: Grammar,
  word: Str,
  edition: Edition,
  casing: Casing,
) {
  proved require walks.is_empty() and kept.size > 0
  proved require kept[kept.size - 1].is_of(grammar.book, word, edition, casing)
    and kept[kept.size - 1].grows_from(kept[..kept.size - 1])
  proved require every each in waiting.items() {
    each.is_of(grammar.book, word, edition, casing) and each.grows_from(kept)
  }

  claim every each in waiting.items() {
    each.is_of(grammar.book, word, edition, casing) and each.grows_from(kept)
  }

  claim walks.is_empty()

  reading = kept[kept.size - 1]
  pieces = grammar.pieces_after(reading.state)
  walks.push((trie.root, reading.at))
  while walks.pop() is some((node, at)) {
    invariant every each in waiting.items() {
      each.is_of(grammar.book, word, edition, casing) and each.grows_from(kept)
    }

    invariant every walk in walks {
      pieces.has_node(walk.0)
        and matches_up_to(word, walk.1, casing, reading.letters + pieces.key_of(walk.0))
    }

    spec key = pieces.key_of(node)
    for entry in pieces.values_at(node) {
      invariant every each in waiting.items() {
        each.is_of(grammar.book, word, edition, casing) and each.grows_from(kept)
      }

      state = grammar.follow(reading.state, entry, edition) else continue
      proof follows_rules(
        grammar, reading.morphs, reading.letters, reading.state, key, entry, state, edition,
      )
      longer = Reading {
        at,
        state,
        stems: reading.stems + Int(entry.morph is :stem(_)),
        pieces: reading.pieces + 1,
        source: (kept.size - 1, entry.morph),
        morphs: proof_only(reading.morphs + [entry.morph]),
        letters: proof_only(reading.letters + key),
      }

      waiting.push(longer, comes_first)
    }

    (wanted, size) = word.bytes.decode_char(at) else continue
    (first, end) = pieces.children_of(node)
    for child in first..end {
      invariant every walk in walks {
        pieces.has_node(walk.0)
          and matches_up_to(word, walk.1, casing, reading.letters + pieces.key_of(walk.0))
      }

      letter = pieces.letter_of(child)
      if casing.letter(letter, at == 0) == wanted {
        proof matches_one_more(word, at, casing, reading.letters + key, letter, size)
        walks.push((child, at + size))
      }
    }
  }
}

proof fn matches_one_more(
  word: Str,
  at: Int,
  casing: Casing,
  letters: [u8],
  letter: Char,
  size: Size,
) {
  require matches_up_to(word, at, casing, letters)
  require word.bytes.decode_char(at) == (casing.letter(letter, at == 0), size)
  claim matches_up_to(word, at + size, casing, letters + encoded(letter))

  one_more_letter(casing, letters, letter)
  prove word.bytes[at..at + size] == encoded(casing.letter(letter, at == 0))
}

fn comes_first(a: Reading, b: Reading) -> Bool {
  (a.at, a.stems, a.pieces) < (b.at, b.stems, b.pieces)
}

fn trace_back(kept: [Reading], last: Reading) -> List<Morph> {
  proved require last.grows_from(kept) and every each in kept { each.grows_from(kept) }
  claim result == last.morphs

  var morphs = List<Morph>(), source = last.source
  spec var rest = last
  while source is some((earlier, morph)) {
    invariant source == rest.source and rest.grows_from(kept)
    invariant rest.morphs + morphs.reversed() == last.morphs
    decreases rest.morphs.size

    spec rest = kept[earlier]
    morphs.push(morph)
    source = kept[earlier].source
  }

  morphs.reverse()
  morphs
}
