// Why the search finds a word's pieces if it has any, finds no wrong ones, and ends.

part of analysis

spec fn Reading.is_of(self, book: Rulebook, word: Str, standard: Standard, casing: Casing) -> Bool {
  is_state(book, @state)
    and leads_to(book, @morphs, @letters, @state, standard)
    and matches_up_to(word, @at, casing, @letters, book.capitals)
    and @stems <= @pieces
}

// In this casing, the letters are the word's first `at` bytes.
spec fn matches_up_to(
  word: Str,
  at: Int,
  casing: Casing,
  letters: [u8],
  capitals: [Capital],
) -> Bool {
  0 <= at <= word.size
    and is_utf8(letters)
    and casing.applied(letters, capitals) == word.bytes[..at]
    and (at == 0) == (letters.size == 0)
}

spec fn Reading.grows_from(self, kept: [Reading]) -> Bool {
  (earlier, morph) = @source else return @morphs.size == 0 and @pieces == 0
  earlier < kept.size and @morphs == kept[earlier].morphs + [morph] and @pieces <= 2 * (earlier + 1)
}

proof fn matches_one_more(
  word: Str,
  at: Int,
  casing: Casing,
  letters: [u8],
  letter: Char,
  capitals: [Capital],
) {
  require matches_up_to(word, at, casing, letters, capitals),
    is_next(word, at, casing, letter, capitals)
  claim matches_up_to(
    word,
    at + casing.written(letter, at == 0, capitals).size,
    casing,
    letters + encoded(letter),
    capitals,
  )

  one_more_letter(casing, letters, letter, capitals)
  written = casing.written(letter, at == 0, capitals)
  prove word.bytes[at..at + written.size] == written
}

spec fn are_readings(
  readings: [Reading],
  kept: [Reading],
  book: Rulebook,
  word: Str,
  standard: Standard,
  casing: Casing,
) -> Bool {
  every reading in readings {
    reading.is_of(book, word, standard, casing) and reading.grows_from(kept)
  }
}

// Readings are taken up by position, those from `first_here` on are at the latest one, and no two
// have the same position and state.
spec fn is_in_order(kept: [Reading], first_here: Int, waiting: [Reading]) -> Bool {
  last = kept.last() else return true
  (every reading in waiting { last.at <= reading.at })
    and (every at, reading in kept {
      if at < first_here { reading.at < last.at } else { reading.at == last.at }
    })
    and every later in 0..kept.size {
      every earlier in 0..later {
        kept[earlier].at != kept[later].at or kept[earlier].state != kept[later].state
      }
    }
}

// None of `before` is lost, and the new ones are no earlier than `at`.
spec fn only_gains(after: [Reading], before: [Reading], at: Int) -> Bool {
  covers(after, before) and every reading in after {
    at <= reading.at or reaches(before, reading.at, reading.state)
  }
}

spec fn reaches(readings: [Reading], at: Int, state: State) -> Bool {
  any reading in readings { reading.at == at and reading.state == state }
}

// The word goes on with these letters after the reading's own.
spec fn Reading.goes_on_with(
  self,
  key: [u8],
  word: Str,
  casing: Casing,
  capitals: [Capital],
) -> Bool {
  word.bytes.starts_with(casing.applied(@letters + key, capitals))
}

// If the piece can come after the reading, then where that leads has been reached.
spec fn Reading.has_tried(
  self,
  pair: (Text, Entry),
  readings: [Reading],
  grammar: Grammar,
  word: Str,
  standard: Standard,
  casing: Casing,
) -> Bool {
  if @goes_on_with(pair.0.bytes, word, casing, grammar.book.capitals)
      and state_after(grammar, @state, pair.1, standard) is some(next) {
    reaches(readings, casing.applied(@letters + pair.0.bytes, grammar.book.capitals).size, next)
  }
}

spec fn state_after(grammar: Grammar, state: State, entry: Entry, standard: Standard) -> State? {
  is_worth_trying = is_state(grammar.book, state)
    and has_morph(grammar.book, entry.morph)
    and begins_base(grammar.book, entry.morph) == (state is not :built(_))
  if is_worth_trying { grammar.follow(state, entry, standard) } else { none }
}

spec fn Reading.is_extended(
  self,
  readings: [Reading],
  grammar: Grammar,
  word: Str,
  standard: Standard,
  casing: Casing,
) -> Bool {
  opaque

  every pair in grammar.pieces_after(@state).pairs() {
    @has_tried(pair, readings, grammar, word, standard, casing)
  }
}

// Each place that one of `fewer` reaches, one of `more` does too.
spec fn covers(more: [Reading], fewer: [Reading]) -> Bool {
  every reading in fewer { reaches(more, reading.at, reading.state) }
}

proof fn stays_extended(
  reading: Reading,
  fewer: [Reading],
  more: [Reading],
  grammar: Grammar,
  word: Str,
  standard: Standard,
  casing: Casing,
) {
  require reading.is_extended(fewer, grammar, word, standard, casing), covers(more, fewer)
  claim reading.is_extended(more, grammar, word, standard, casing)
}

// The search is over: every way on from a kept reading leads to another, and none is the word.
spec fn is_exhausted(
  kept: [Reading],
  grammar: Grammar,
  word: Str,
  standard: Standard,
  casing: Casing,
) -> Bool {
  reaches(kept, 0, :start) and every reading in kept {
    reading.is_of(grammar.book, word, standard, casing)
      and reading.is_extended(kept, grammar, word, standard, casing)
      and not reading.is_whole_word(grammar, word)
  }
}

spec fn Reading.is_whole_word(self, grammar: Grammar, word: Str) -> Bool {
  @at == word.size and is_state(grammar.book, @state) and grammar.finished_class(@state) is not none
}

proof fn misses_nothing(
  kept: [Reading],
  morphs: [Morph],
  grammar: Grammar,
  word: Str,
  standard: Standard,
  casing: Casing,
) {
  require is_exhausted(kept, grammar, word, standard, casing)
  claim not (builds(grammar.book, morphs, standard)
    and spells(grammar.book, morphs, casing, word.bytes))

  if builds(grammar.book, morphs, standard) and spells(grammar.book, morphs, casing, word.bytes) {
    keeps_each_start(kept, morphs, morphs.size, grammar, word, standard, casing)
  }
}

spec fn Reading.has_read(
  self,
  book: Rulebook,
  morphs: [Morph],
  count: Int,
  casing: Casing,
) -> Bool {
  is_partway(book, morphs, count, @state)
    and @at == casing.applied(joined_up_to(pieces_of(book, morphs), count), book.capitals).size
}

// For each start of a word's pieces, some kept reading is where they lead.
proof fn keeps_each_start(
  kept: [Reading],
  morphs: [Morph],
  count: Int,
  grammar: Grammar,
  word: Str,
  standard: Standard,
  casing: Casing,
) {
  require is_exhausted(kept, grammar, word, standard, casing), 0 <= count <= morphs.size
  require builds(grammar.book, morphs, standard), spells(grammar.book, morphs, casing, word.bytes)
  claim is_utf8(joined_up_to(pieces_of(grammar.book, morphs), count))
  claim any reading in kept { reading.has_read(grammar.book, morphs, count, casing) }

  if count == 0 { return }

  keeps_each_start(kept, morphs, count - 1, grammar, word, standard, casing)
  if kept.first_where(each => each.has_read(grammar.book, morphs, count - 1, casing))
      is some(reading) {
    keeps_next_piece(kept, reading, morphs, count - 1, grammar, word, standard, casing)
  }
}

proof fn keeps_next_piece(
  kept: [Reading],
  reading: Reading,
  morphs: [Morph],
  at: Int,
  grammar: Grammar,
  word: Str,
  standard: Standard,
  casing: Casing,
) {
  require builds(grammar.book, morphs, standard), spells(grammar.book, morphs, casing, word.bytes)
  require 0 <= at < morphs.size, is_utf8(joined_up_to(pieces_of(grammar.book, morphs), at))
  require reading.has_read(grammar.book, morphs, at, casing),
    matches_up_to(word, reading.at, casing, reading.letters, grammar.book.capitals)
  require reading.is_extended(kept, grammar, word, standard, casing)
  claim is_utf8(joined_up_to(pieces_of(grammar.book, morphs), at + 1))
  claim any next in kept { next.has_read(grammar.book, morphs, at + 1, casing) }

  pieces = pieces_of(grammar.book, morphs)
  entry = Entry {
    morph: morphs[at],
    front_cut: front_drop(pieces, at).size,
    back_cut: back_drop(pieces, at).size,
  }

  is_in_trie(grammar.book, morphs, at, entry, standard)
  takes_step(grammar, morphs, at, reading.state, entry, standard)
  pairs = grammar.pieces_after(reading.state).pairs()
  if pairs.first_where(each => each.1 == entry) is some(pair)
      and grammar.follow(reading.state, entry, standard) is some(state) {
    key = pair.0.bytes
    step_is_allowed(grammar, morphs[..at], reading.state, key, entry, state, standard)
    prove joined_up_to(pieces, at + 1) == joined_up_to(pieces, at) + key
    utf8_join(joined_up_to(pieces, at), key)
    joins_in_order(pieces, at + 1, pieces.size)
    keeps_start(casing, joined_up_to(pieces, at + 1), joined(pieces), grammar.book.capitals)
    goes_on_alike(
      word,
      reading.at,
      casing,
      reading.letters,
      joined_up_to(pieces, at),
      key,
      grammar.book.capitals,
    )
    prove reading.has_tried(pair, kept, grammar, word, standard, casing)
  }
}

proof fn joins_in_order(pieces: [Piece], fewer: Int, more: Int) {
  require 0 <= fewer <= more <= pieces.size
  claim joined_up_to(pieces, more).starts_with(joined_up_to(pieces, fewer))

  if fewer < more { joins_in_order(pieces, fewer, more - 1) }
}

// How a word goes on doesn't depend on which listed letters its start stood for.
proof fn goes_on_alike(
  word: Str,
  at: Int,
  casing: Casing,
  letters: [u8],
  others: [u8],
  key: [u8],
  capitals: [Capital],
) {
  require matches_up_to(word, at, casing, letters, capitals),
    is_utf8(others),
    casing.applied(others, capitals).size == at
  require word.bytes.starts_with(casing.applied(others + key, capitals))
  claim casing.applied(letters + key, capitals) == casing.applied(others + key, capitals)

  applies_in_parts(casing, letters, key, capitals)
  applies_in_parts(casing, others, key, capitals)
}

// The walk is where the letters of its node lead.
spec fn is_walk(
  walk: Walk,
  pieces: Trie<Entry>,
  reading: Reading,
  word: Str,
  casing: Casing,
  capitals: [Capital],
) -> Bool {
  pieces.has_node(walk.0)
    and reading.at <= walk.1
    and matches_up_to(word, walk.1, casing, reading.letters + pieces.key_of(walk.0), capitals)
}

spec fn is_ahead_of(index: Int, walks: [Walk], pieces: Trie<Entry>) -> Bool {
  any walk in walks { pieces.is_under(index, walk.0) }
}

spec fn is_next(word: Str, at: Int, casing: Casing, letter: Char, capitals: [Capital]) -> Bool {
  0 <= at <= word.size
    and word.bytes.decode_char(at) is some((wanted, _))
    and if casing.own_capital(letter, at == 0, capitals) is some(own) {
      word.bytes[at..].starts_with(own.bytes)
    } else {
      wanted == casing.letter(letter, at == 0)
    }
}

// If the word goes on with a pair, any child of the walk's node that's on its way is next.
proof fn leads_to_child(
  pieces: Trie<Entry>,
  walk: Walk,
  index: Int,
  reading: Reading,
  word: Str,
  casing: Casing,
  capitals: [Capital],
) {
  require is_walk(walk, pieces, reading, word, casing, capitals), 0 <= index < pieces.pairs().size

  spec key = pieces.pairs()[index].0.bytes

  claim every child in pieces.children_of(walk.0).0..pieces.children_of(walk.0).1 {
    if pieces.is_under(index, child) and reading.goes_on_with(key, word, casing, capitals) {
      is_next(word, walk.1, casing, pieces.last_letter(child), capitals)
    }
  } by {
    letters = reading.letters + pieces.key_of(walk.0)
    has_next_letter(
      word,
      walk.1,
      casing,
      letters,
      pieces.last_letter(child),
      reading.letters + key,
      capitals,
    )
  }
}

// If a word goes on with a key, it has that key's next letter at each point on the way.
proof fn has_next_letter(
  word: Str,
  at: Int,
  casing: Casing,
  letters: [u8],
  letter: Char,
  all: [u8],
  capitals: [Capital],
) {
  require matches_up_to(word, at, casing, letters, capitals),
    all.starts_with(letters + encoded(letter))
  require word.bytes.starts_with(casing.applied(all, capitals))
  claim is_next(word, at, casing, letter, capitals)

  one_more_letter(casing, letters, letter, capitals)
  keeps_start(casing, letters + encoded(letter), all, capitals)
  is_next_if_written(word, at, casing, letter, capitals)
}

proof fn is_next_if_written(word: Str, at: Int, casing: Casing, letter: Char, capitals: [Capital]) {
  require appears_at(word.bytes, casing.written(letter, at == 0, capitals), at)
  claim is_next(word, at, casing, letter, capitals)

  if casing.own_capital(letter, at == 0, capitals) is some(own) {
    prove own.bytes.decode_char(0) is not none
    if own.bytes.decode_char(0) is some((first, _)) { decodes_as(word, at, first) }
  } else {
    decodes_as(word, at, casing.letter(letter, at == 0))
  }
}

proof fn decodes_as(word: Str, at: Int, letter: Char) {
  require appears_at(word.bytes, encoded(letter), at)
  claim word.bytes.decode_char(at) is some((found, _)) and found == letter

  prove word.bytes[at..at + encoded(letter).size] == encoded(letter)
}

// More than the work that a node's children can all make, as their ids are higher.
spec fn work_under(later_nodes: Int) -> Int {
  claim result >= 1
  decreases max(later_nodes, 0)

  if later_nodes <= 0 { 1 } else { 2 * work_under(later_nodes - 1) }
}

proof fn less_work_later(fewer: Int, more: Int) {
  require 0 <= fewer < more
  claim 2 * work_under(fewer) <= work_under(more)
}

spec fn work_left(walks: [Walk], node_count: Int) -> Int {
  claim result >= 0

  walks.sum(walk => work_under(node_count - walk.0))
}
