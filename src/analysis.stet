// Finds the pieces that a word is made of.

part proofs/analysis

import ./casing { Capital, Casing, applies_in_parts, encoded, keeps_start, one_more_letter }
import ./construction {
  Construction, Piece, back_drop, can_drop_from, front_drop, joined, joined_up_to, written_of,
}
import ./proofs/faithful {
  finishes_word, follows_rules, is_in_trie, is_partway, leads_to, starts_out, step_is_allowed,
  takes_step, writes_each,
}
import ./grammar { Entry, Grammar, State, is_state, lists }
import ./rulebook { ClassId, Edition, Morph, Rulebook, Standard }
import ./rules {
  awaits_base, begins_base, builds, can_follow, class_of, has_morph, is_built, is_forbidden,
  is_right, is_word, pieces_of, reported, spells,
}
import ./trie { NodeId, Trie }

pub data Analysis { morphs: List<Morph>, class: ClassId, casing: Casing }

pub fn Analysis.describe(self, book: Rulebook) -> Construction {
  proved require @is_in(book)
  claim result.pieces == reported(book, @morphs) and result.casing == @casing
  claim written_of(result.pieces) == pieces_of(book, @morphs) by { writes_each(book, @morphs) }
  claim result.word_class == book.classes[@class].name and result.capitals == book.capitals

  var pieces = List<Piece>()
  pieces.reserve(@morphs.size + @morphs.count(morph => morph is :irregular(_)))
  for morph in @morphs {
    if morph is :irregular(id) {
      pieces.push(Piece { ..book.describe(:stem(book.irregulars[id].stem)), is_irregular: true })
    }

    pieces.push(book.describe(morph))
  }

  Construction {
    pieces,
    word_class: book.classes[@class].name,
    casing: @casing,
    capitals: book.capitals,
  }
}

// Its ids stand for something, and each affix has the neighbors that it looks at.
pub spec fn Analysis.is_in(self, book: Rulebook) -> Bool {
  Int(@class) < book.classes.size and are_in(book, @morphs)
}

pub spec fn are_in(book: Rulebook, morphs: [Morph]) -> Bool {
  every at, morph in morphs {
    has_morph(book, morph)
      and (at > 0 or begins_base(book, morph))
      and (at + 1 < morphs.size or not awaits_base(book, morph))
  }
}

// These rules build the word from these pieces, in this class and this casing.
pub spec fn Analysis.explains(self, book: Rulebook, word: Str, standard: Standard) -> Bool {
  builds(book, @morphs, standard)
    and spells(book, @morphs, @casing, word.bytes)
    and Int(@class) == class_of(book, @morphs)
    and @is_in(book)
}

// One way to read the first `at` bytes of the word.
type Reading {
  at: Size = 0,
  state: State = :start,
  stems: Size = 0,
  pieces: Size = 0,
  // The reading that this one adds a piece to, and that piece.
  source: (Size, Morph)? = none,
  // All of its pieces, and what they leave of their listed letters.
  morphs: ProofOnly<List<Morph>> = proof_only([]),
  letters: ProofOnly<List<u8>> = proof_only([]),
}

// Returns none unless the word is right today. Its apostrophes may be of either kind.
pub fn analyze_current(grammar: Grammar, word: Str) -> Analysis? {
  spec today = Standard { edition: grammar.book.current_edition() }

  claim (result is not none) == is_right(grammar.book, word)
  claim if result is some(found) {
    found.explains(grammar.book, grammar.book.apostrophe.applied(word), today)
  }

  if not grammar.book.apostrophe.may_change(word) { return analyze_unless_forbidden(grammar, word) }
  analyze_unless_forbidden(grammar, grammar.book.apostrophe.apply(word))
}

fn analyze_unless_forbidden(grammar: Grammar, word: Str) -> Analysis? {
  spec edition = grammar.book.current_edition()

  claim (result is not none)
    == (is_word(grammar.book, word, edition) and not is_forbidden(grammar.book, word))
  claim if result is some(found) { found.explains(grammar.book, word, Standard { edition }) }

  if grammar.book.forbids(word) { return none }
  analyze(grammar, word, grammar.book.current_edition())
}

pub fn is_accepted(grammar: Grammar, word: Str) -> Bool {
  analyze_current(grammar, word) is not none
}

// Returns none if the edition's rules don't build the word, or it has replaced it.
pub fn analyze(grammar: Grammar, word: Str, edition: Edition) -> Analysis? {
  claim (result is not none) == is_word(grammar.book, word, edition)
  claim if result is some(found) { found.explains(grammar.book, word, Standard { edition }) }
  claim never panics
  claim terminates

  if word.is_empty() or grammar.book.is_replaced(word, edition) { return none }
  find_pieces(grammar, word, Standard { edition })
}

// Takes no notice of forbidden or replaced words. The word as it's written is preferred to one that
// has been given capitals.
pub fn find_pieces(grammar: Grammar, word: Str, standard: Standard) -> Analysis? {
  claim (result is not none) == is_built(grammar.book, word, standard)
  claim if result is some(found) { found.explains(grammar.book, word, standard) }
  claim never panics
  claim terminates

  for casing in Casing.all {
    if analyze_as(grammar, word, standard, casing) is some(found) { return found }
  }

  none
}

// Returns the analysis with the fewest stems, and then the fewest pieces.
//
// Readings are taken up in the order of their positions, and the simplest first. Only the first to
// reach a state at a position is extended, so the time is linear in the word's length, however many
// ways there are to split it.
fn analyze_as(grammar: Grammar, word: Str, standard: Standard, casing: Casing) -> Analysis? {
  claim if result is some(found) { found.explains(grammar.book, word, standard) }
  claim if result is none {
    every morphs: List<Morph> {
      not (builds(grammar.book, morphs, standard)
        and spells(grammar.book, morphs, casing, word.bytes))
    }
  }

  claim never panics
  claim terminates

  var waiting = Heap<Reading>(), kept = List<Reading>(), first_here = 0, walks = List<Walk>()
  waiting.push(Reading {}, comes_first)

  // Every reading that has ever waited.
  spec var offered = waiting.items()
  while waiting.pop(comes_first) is some(reading) {
    invariant 0 <= first_here <= kept.size
      and walks.is_empty()
      and is_heap(waiting.items(), comes_first)
    invariant are_readings(waiting.items(), kept, grammar.book, word, standard, casing)
    invariant are_readings(kept, kept, grammar.book, word, standard, casing)
    invariant reaches(offered, 0, :start)
    invariant every each in offered {
      reaches(kept, each.at, each.state) or reaches(waiting.items(), each.at, each.state)
    }

    invariant every each in kept {
      each.is_extended(offered, grammar, word, standard, casing)
        and not each.is_whole_word(grammar, word)
    }

    // No state is kept twice at one position, which is why `kept` can't grow for ever. The proof
    // needs just some bound on it, and takes the most items that any list can have.
    invariant is_in_order(kept, first_here, waiting.items())
    decreases (Size.max_items() - kept.size, waiting.size)

    if kept.last() is some(last) and last.at < reading.at { first_here = kept.size }
    if kept[first_here..].any(other => other.state == reading.state) { continue }
    if reading.at == word.size and grammar.finished_class(reading.state) is some(class) {
      proof finishes_word(grammar, reading.morphs, reading.letters, reading.state, casing, standard)
      return Analysis { morphs: trace_back(kept, reading), class, casing }
    }

    kept.push(reading)
    extend_last(kept, edit waiting, edit walks, grammar, word, standard, casing)
    spec earlier = offered
    spec offered += waiting.items()
    prove every each in kept[..kept.size - 1] {
      each.is_extended(offered, grammar, word, standard, casing)
    } by {
      stays_extended(each, earlier, offered, grammar, word, standard, casing)
    }

    proof stays_extended(reading, waiting.items(), offered, grammar, word, standard, casing)
  }

  prove every each in kept { each.is_extended(kept, grammar, word, standard, casing) } by {
    stays_extended(each, offered, kept, grammar, word, standard, casing)
  }

  prove every morphs: List<Morph> {
    not (builds(grammar.book, morphs, standard)
      and spells(grammar.book, morphs, casing, word.bytes))
  } by {
    misses_nothing(kept, morphs, grammar, word, standard, casing)
  }

  none
}

// A node of a trie, and the position in the word that its letters reach. A capital can match more
// than one listed letter, so a walk through a trie may branch.
type Walk = (NodeId, Size)

// Adds a reading for each piece that can come after the last one that was kept. `walks` is only
// there to be reused.
fn extend_last(
  kept: [Reading],
  edit waiting: Heap<Reading>,
  edit walks: List<Walk>,
  grammar: Grammar,
  word: Str,
  standard: Standard,
  casing: Casing,
) {
  proved require walks.is_empty() and kept.size > 0 and is_heap(waiting.items(), comes_first)
  proved require are_readings(kept, kept, grammar.book, word, standard, casing)
    and kept[kept.size - 1].pieces <= 2 * (kept.size - 1)
  proved require are_readings(waiting.items(), kept, grammar.book, word, standard, casing)
  claim are_readings(waiting.items(), kept, grammar.book, word, standard, casing)
  claim kept[kept.size - 1].is_extended(waiting.items(), grammar, word, standard, casing)
  claim only_gains(waiting.items(), old waiting.items(), kept[kept.size - 1].at)
  claim walks.is_empty() and is_heap(waiting.items(), comes_first)
  claim never panics
  claim terminates

  reading = kept[kept.size - 1]
  capitals = grammar.book.capitals[..]
  pieces = grammar.pieces_after(reading.state)
  walks.push((trie.root, reading.at))
  while walks.pop() is some((node, at)) {
    invariant are_readings(waiting.items(), kept, grammar.book, word, standard, casing)
    invariant only_gains(waiting.items(), old waiting.items(), reading.at)
      and is_heap(waiting.items(), comes_first)
    invariant every walk in walks { is_walk(walk, pieces, reading, word, casing, capitals) }
    invariant every index, pair in pieces.pairs() {
      is_ahead_of(index, walks, pieces)
        or reading.has_tried(pair, waiting.items(), grammar, word, standard, casing)
    }

    decreases work_left(walks, pieces.node_count())

    spec key = pieces.key_of(node)
    spec earlier = waiting.items()
    for done, entry in pieces.values_at(node) {
      invariant are_readings(waiting.items(), kept, grammar.book, word, standard, casing)
      invariant only_gains(waiting.items(), old waiting.items(), reading.at)
        and is_heap(waiting.items(), comes_first)
      invariant covers(waiting.items(), earlier)
      invariant every tried in pieces.values_at(node)[..done] {
        if state_after(grammar, reading.state, tried, standard) is some(next) {
          reaches(waiting.items(), at, next)
        }
      }

      state = grammar.follow(reading.state, entry, standard) else continue
      proof follows_rules(
        grammar, reading.morphs, reading.letters, reading.state, key, entry, state, standard,
      )
      longer = Reading {
        at,
        state,
        stems: reading.stems + Int(entry.morph.has_stem()),
        pieces: reading.pieces + if entry.morph is :irregular(_) { 2 } else { 1 },
        source: (kept.size - 1, entry.morph),
        morphs: proof_only(reading.morphs + [entry.morph]),
        letters: proof_only(reading.letters + key),
      }

      waiting.push(longer, comes_first)
    }

    (first, end) = pieces.children_of(node)

    // A piece that the word goes on with has been tried, or else its next letter is the word's.
    prove every index, pair in pieces.pairs() {
      is_ahead_of(index, walks, pieces)
        or reading.has_tried(pair, waiting.items(), grammar, word, standard, casing)
        or any child in first..end {
          pieces.is_under(index, child)
            and is_next(word, at, casing, pieces.last_letter(child), capitals)
        }
    } by {
      leads_to_child(pieces, (node, at), index, reading, word, casing, capitals)
    }

    (wanted, size) = word.bytes.decode_char(at) else continue
    spec others = walks
    proof less_work_later(pieces.node_count() - first, pieces.node_count() - node)
    for child in first..end {
      invariant every walk in walks { is_walk(walk, pieces, reading, word, casing, capitals) }
      invariant others.is_prefix_of(walks)
      invariant every done in first..child {
        if is_next(word, at, casing, pieces.last_letter(done), capitals) {
          any walk in walks { walk.0 == done }
        }
      }

      invariant work_left(walks, pieces.node_count()) + 2 * work_under(pieces.node_count() - child)
        <= work_left(others, pieces.node_count()) + work_under(pieces.node_count() - node)

      letter = pieces.letter_of(child)
      if casing.own_capital(letter, at == 0, capitals) is some(own) {
        if not word.bytes[at..].starts_with(own) { continue }
        proof matches_one_more(word, at, casing, reading.letters + key, letter, capitals)
        walks.push((child, at + own.size))
      } else if casing.letter(letter, at == 0) == wanted {
        proof matches_one_more(word, at, casing, reading.letters + key, letter, capitals)
        walks.push((child, at + size))
      }
    }
  }
}

fn comes_first(a: Reading, b: Reading) -> Bool {
  (a.at, a.stems, a.pieces) < (b.at, b.stems, b.pieces)
}

fn trace_back(kept: [Reading], last: Reading) -> List<Morph> {
  proved require last.grows_from(kept) and every each in kept { each.grows_from(kept) }
  claim result == last.morphs

  var morphs = List<Morph>(), source = last.source
  spec var rest = last
  while source is some((earlier, morph)) {
    invariant source == rest.source and rest.grows_from(kept)
    invariant rest.morphs + morphs.reversed() == last.morphs
    decreases rest.morphs.size

    spec rest = kept[earlier]
    morphs.push(morph)
    source = kept[earlier].source
  }

  morphs.reverse()
  morphs
}
