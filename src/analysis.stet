// Finds the pieces that a word is made of.

import ./casing { Casing }
import ./construction { Construction }
import ./grammar { Grammar, State }
import ./rulebook { ClassId, Edition, Morph, Rulebook }
import ./trie { NodeId }

pub data Analysis { morphs: List<Morph>, class: ClassId, casing: Casing }

pub fn Analysis.describe(self, book: Rulebook) -> Construction {
  Construction {
    pieces: @morphs.map(morph => book.describe(morph)),
    word_class: book.classes[@class].name,
    casing: @casing,
  }
}

// One way to read the first `at` bytes of the word.
type Reading {
  at: Size = 0,
  state: State = :start,
  stems: Size = 0,
  pieces: Size = 0,
  // The reading that this one adds a piece to, and that piece.
  source: (Size, Morph)? = none,
}

// Returns none unless the word is right today.
pub fn analyze_current(grammar: Grammar, word: Str) -> Analysis? {
  if grammar.book.forbids(word) { return none }
  analyze(grammar, word, grammar.book.current_edition())
}

pub fn is_accepted(grammar: Grammar, word: Str) -> Bool {
  analyze_current(grammar, word) is not none
}

// Returns none if the edition's rules don't build the word, or it has replaced it. The word as it's
// written is preferred to one that has been given capitals.
pub fn analyze(grammar: Grammar, word: Str, edition: Edition) -> Analysis? {
  if word.is_empty() or grammar.book.replacement(word, edition) is not none { return none }
  for casing in Casing.all {
    if analyze_as(grammar, word, edition, casing) is some(found) { return found }
  }

  none
}

// Returns the analysis with the fewest stems, and then the fewest pieces.
//
// Readings are taken up in the order of their positions, and the simplest first. Only the first to
// reach a state at a position is extended, so the time is linear in the word's length, however many
// ways there are to split it.
fn analyze_as(grammar: Grammar, word: Str, edition: Edition, casing: Casing) -> Analysis? {
  var waiting = Heap<Reading>(), kept = List<Reading>(), first_here = 0

  // A capital can match more than one listed letter, so a walk through a trie may branch.
  var walks = List<(NodeId, Size)>()
  waiting.push(Reading {}, comes_first)
  while waiting.pop(comes_first) is some(reading) {
    if kept.last() is some(last) and last.at < reading.at { first_here = kept.size }
    if kept[first_here..].any(other => other.state == reading.state) { continue }
    if reading.at == word.size and grammar.finished_class(reading.state) is some(class) {
      return Analysis { morphs: trace_back(kept, reading), class, casing }
    }

    kept.push(reading)
    pieces = grammar.pieces_after(reading.state)
    walks.push((trie.root, reading.at))
    while walks.pop() is some((node, at)) {
      for entry in pieces.values_at(node) {
        state = grammar.follow(reading.state, entry, edition) else continue
        stems = reading.stems + Int(entry.morph is :stem(_))
        source = (kept.size - 1, entry.morph)
        waiting.push(Reading { at, state, stems, pieces: reading.pieces + 1, source }, comes_first)
      }

      (wanted, size) = word.bytes.decode_char(at) else continue
      pieces.each_child(node, (letter, child) => {
        if casing.letter(letter, at == 0) == wanted { walks.push((child, at + size)) }
      })
    }
  }

  none
}

fn comes_first(a: Reading, b: Reading) -> Bool {
  (a.at, a.stems, a.pieces) < (b.at, b.stems, b.pieces)
}

fn trace_back(kept: [Reading], last: Reading) -> List<Morph> {
  var morphs = List<Morph>(), source = last.source
  while source is some((earlier, morph)) {
    morphs.push(morph)
    source = kept[earlier].source
  }

  morphs.reverse()
  morphs
}
