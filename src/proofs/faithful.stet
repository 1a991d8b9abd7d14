// The proof that the grammar's machine follows the rules. It has no code that runs.

import ../casing { Casing }
import ../construction {
  Piece, back_drop, can_drop_from, can_join, front_drop, joined_up_to, trimmed, written_of,
}
import ../grammar { Entry, Grammar, State, can_show, is_dropped, is_entry, is_state }
import ../rulebook { Morph, Rulebook, Standard }
import ../rules {
  awaits_base, begins_base, builds, can_begin, can_follow, class_needed, class_of, has_morph,
  kind_of, piece_of, pieces_of, reported, spells,
}

// The pieces can begin a word, show as these letters, and leave the machine in this state.
pub spec fn leads_to(
  book: Rulebook,
  morphs: [Morph],
  letters: [u8],
  state: State,
  standard: Standard,
) -> Bool {
  opaque

  can_begin(book, morphs, standard)
    and stands_for(book, state, morphs)
    and shows_as(pieces_of(book, morphs), last_cut(state), letters)
}

pub spec fn stands_for(book: Rulebook, state: State, morphs: [Morph]) -> Bool {
  last = morphs.last() else return state is :start
  match state {
    :start => false
    :open(open) => last == :form(open.form)
      and awaits_base(book, last)
      and Int(open.needs) == class_needed(book, last)
      and Int(open.gives) == class_of(book, morphs)
      and open.left == if kind_of(book, last) is :link { morphs.get(morphs.size - 2) } else { none }
    :built(built) => last == built.last
      and not awaits_base(book, last)
      and Int(built.class) == class_of(book, morphs)
  }
}

// How many bytes the next piece has to drop.
pub spec fn last_cut(state: State) -> Int {
  if state is :built(built) { built.back_cut } else { 0 }
}

// The pieces come to these letters, if the next one drops `cut` bytes.
pub spec fn shows_as(pieces: [Piece], cut: Int, letters: [u8]) -> Bool {
  last = pieces.last() else return letters.size == 0
  at = pieces.size - 1
  (every i in 0..at { has_room(pieces, i) })
    and front_drop(pieces, at).size + cut <= last.text.size
    and letters
      == joined_up_to(pieces, at) + trimmed(last.text.bytes, front_drop(pieces, at).size, cut)
}

spec fn has_room(pieces: [Piece], at: Int) -> Bool {
  pieces.get(at) is some(piece)
    and front_drop(pieces, at).size + back_drop(pieces, at).size <= piece.text.size
}

pub proof fn starts_out(book: Rulebook, standard: Standard) {
  claim leads_to(book, [], [], :start, standard)
}

// A step of the machine adds a piece that the rules allow.
pub proof fn follows_rules(
  grammar: Grammar,
  morphs: [Morph],
  letters: [u8],
  state: State,
  key: [u8],
  entry: Entry,
  next: State,
  standard: Standard,
) {
  require is_state(grammar.book, state), leads_to(grammar.book, morphs, letters, state, standard)
  require is_entry(grammar.book, key, entry, state is not :built(_))
  require grammar.follow(state, entry, standard) == next
  claim leads_to(grammar.book, morphs + [entry.morph], letters + key, next, standard)

  book = grammar.book
  pieces = pieces_of(book, morphs)
  piece = piece_of(book, entry.morph)
  step_is_allowed(grammar, morphs, state, key, entry, next, standard)
  shows_longer(pieces, last_cut(state), letters, piece, entry.back_cut)
}

pub proof fn step_is_allowed(
  grammar: Grammar,
  morphs: [Morph],
  state: State,
  key: [u8],
  entry: Entry,
  next: State,
  standard: Standard,
) {
  require is_state(grammar.book, state), stands_for(grammar.book, state, morphs)
  require is_entry(grammar.book, key, entry, state is not :built(_))
  require grammar.follow(state, entry, standard) == next
  claim can_follow(grammar.book, morphs, entry.morph, standard)
  claim stands_for(grammar.book, next, morphs + [entry.morph])
  claim last_cut(next) == entry.back_cut
  claim entry.front_cut == front_drop(pieces_of(grammar.book, morphs), morphs.size).size
  claim last_cut(state) == back_drop([piece_of(grammar.book, entry.morph)], -1).size
}

proof fn shows_longer(pieces: [Piece], cut: Int, letters: [u8], piece: Piece, next_cut: Int) {
  require shows_as(pieces, cut, letters), cut == back_drop([piece], -1).size
  require 0 <= next_cut, front_drop(pieces, pieces.size).size + next_cut <= piece.text.size
  claim shows_as(
    pieces + [piece],
    next_cut,
    letters + trimmed(piece.text.bytes, front_drop(pieces, pieces.size).size, next_cut),
  )
}

// Where the machine may stop, the pieces are a word of that class, and spell the letters.
pub proof fn finishes_word(
  grammar: Grammar,
  morphs: [Morph],
  letters: [u8],
  state: State,
  casing: Casing,
  standard: Standard,
) {
  require is_state(grammar.book, state), leads_to(grammar.book, morphs, letters, state, standard)
  require grammar.finished_class(state) is not none
  claim builds(grammar.book, morphs, standard)
  claim grammar.finished_class(state) is some(class)
    and Int(class) == class_of(grammar.book, morphs)
  claim spells(grammar.book, morphs, casing, casing.applied(letters, grammar.book.capitals))

  pieces = pieces_of(grammar.book, morphs)
  prove every at in 0..morphs.size { can_drop_from(pieces, at) } by {
    drops_are_there(grammar.book, morphs, at, standard)
  }
}

// A form only fits where it finds the letters that it drops.
proof fn drops_are_there(book: Rulebook, morphs: [Morph], at: Int, standard: Standard) {
  require builds(book, morphs, standard), 0 <= at < morphs.size
  claim piece_of(book, morphs[at]).text.bytes.starts_with(front_drop(pieces_of(book, morphs), at))
  claim piece_of(book, morphs[at]).text.bytes.ends_with(back_drop(pieces_of(book, morphs), at))

  prove can_follow(book, morphs[..at], morphs[at], standard)

  if at + 1 < morphs.size {
    prove can_follow(book, morphs[..at + 1], morphs[at + 1], standard)
  }
}

// The piece at `at`, with the cuts that its neighbors make.
pub spec fn is_entry_at(book: Rulebook, morphs: [Morph], at: Int, entry: Entry) -> Bool {
  morphs.get(at) == entry.morph
    and entry.front_cut == front_drop(pieces_of(book, morphs), at).size
    and entry.back_cut == back_drop(pieces_of(book, morphs), at).size
}

// The machine has read the first `count` pieces of a word.
pub spec fn is_partway(book: Rulebook, morphs: [Morph], count: Int, state: State) -> Bool {
  0 <= count <= morphs.size
    and is_state(book, state)
    and stands_for(book, state, morphs[..count])
    and last_cut(state) == back_drop(pieces_of(book, morphs), count - 1).size
}

// Each piece of a word is in a trie, with the cuts that it has there.
pub proof fn is_in_trie(
  book: Rulebook,
  morphs: [Morph],
  at: Int,
  entry: Entry,
  standard: Standard,
) {
  require builds(book, morphs, standard),
    can_join(pieces_of(book, morphs)),
    is_entry_at(book, morphs, at, entry)
  claim can_show(book, entry)

  text = piece_of(book, entry.morph).text.bytes
  if entry.front_cut > 0 and morphs[at - 1] is :form(id) {
    prove is_dropped(book, text[..entry.front_cut], true)
  }

  if entry.back_cut > 0 and morphs[at + 1] is :form(id) {
    prove can_follow(book, morphs[..at + 1], morphs[at + 1], standard)
  }
}

// The machine takes each step that the rules allow.
pub proof fn takes_step(
  grammar: Grammar,
  morphs: [Morph],
  at: Int,
  state: State,
  entry: Entry,
  standard: Standard,
) {
  require builds(grammar.book, morphs, standard), is_entry_at(grammar.book, morphs, at, entry)
  require is_partway(grammar.book, morphs, at, state)
  claim has_morph(grammar.book, entry.morph)
    and begins_base(grammar.book, entry.morph) == (state is not :built(_))
  claim grammar.follow(state, entry, standard) is not none

  prove can_follow(grammar.book, morphs[..at], morphs[at], standard)

  if at + 1 < morphs.size {
    prove can_follow(grammar.book, morphs[..at + 1], morphs[at + 1], standard)
  }
}

// Of the pieces that are reported, one is written for each morph.
pub proof fn writes_each(book: Rulebook, morphs: [Morph]) {
  require every morph in morphs { has_morph(book, morph) }
  claim written_of(reported(book, morphs)) == pieces_of(book, morphs)

  if morphs.size > 0 { writes_each(book, morphs[..morphs.size - 1]) }
}
