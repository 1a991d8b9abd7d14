// How a word is built, in a form that needs no rulebook to follow.

import ./apostrophe { Apostrophe, given_kinds, with_kinds }
import ./casing { Capital, Casing }

pub type Kind = stem | prefix | suffix | link

// One stem or affix of a word.
pub data Piece {
  kind: Kind,
  // An affix's name in the rulebook, or a stem's class.
  name: Text,
  // Its letters, including any that a neighbor drops. A suffix or a link may have none.
  text: Text,
  // The letters that it takes off its neighbor: off the start of the next piece for a prefix, and
  // off the end of the previous one for a suffix or a link. It's empty for a stem.
  drops: Text,
  // It's true for both a stem and the suffix after it, if they're irregular together. The suffix's
  // text is then the form that they have together, and the stem's is left out of the word. So the
  // affixes on either side drop their letters from the suffix's text.
  is_irregular: Bool = false,
}

fn Piece.is_written(self) -> Bool { not (@kind is :stem and @is_irregular) }

pub data Construction {
  // In the order in which they're written.
  pieces: List<Piece>,
  // The class of the whole word.
  word_class: Text,
  // What's done to the letters once the pieces are joined.
  casing: Casing,
  // The language's own capitals, which the casing uses in place of Unicode's.
  capitals: List<Capital> = [],
  // The kind of each apostrophe in the word, in order, once it has its capitals. The pieces have
  // the rulebook's kind, which may not be the writer's.
  apostrophes: List<Apostrophe> = [],
}

// Applies the affixes to the stems, then the casing, and then the kinds of apostrophe. Returns none
// if an affix drops letters that its neighbor lacks.
export fn Construction.spell(self) -> Text? {
  // Each written piece gives what its neighbors leave of it, in order, and nothing else is written.
  claim (result is not none) == can_join(written_of(@pieces))
  claim if result is some(word) {
    letters = @casing.applied(joined(written_of(@pieces)), @capitals)
    utf8_chars(word.bytes) == given_kinds(utf8_chars(letters), @apostrophes)
  }

  claim never panics
  claim terminates

  // Most words have no irregular stem, and their pieces needn't be copied.
  letters = if @pieces.all(piece => piece.is_written()) {
    join(@pieces)
  } else {
    join(@pieces.filter(piece => piece.is_written()))
  }

  cased = @casing.apply(try letters, @capitals)
  if @apostrophes.is_empty() { cased } else { with_kinds(cased, @apostrophes) }
}

// Takes pieces that are all written. Returns none if one drops letters that its neighbor lacks.
pub fn join(pieces: [Piece]) -> Text? {
  claim (result is not none) == can_join(pieces)
  claim if result is some(word) { word.bytes == joined(pieces) }
  claim never panics
  claim terminates

  var word = ""
  for at, piece in pieces {
    invariant every i in 0..at { can_drop_from(pieces, i) }
    invariant word.bytes == joined_up_to(pieces, at)

    var letters = piece.text[..]
    if pieces.get(at - 1) is some(before) and before.kind is :prefix {
      letters = try letters.strip_prefix(before.drops)
    }

    if pieces.get(at + 1) is some(after) and after.kind is :suffix | :link {
      letters = try letters.strip_suffix(after.drops)
    }

    word.add(letters)
  }

  word
}

// All of the pieces but the irregular stems.
pub spec fn written_of(pieces: [Piece]) -> [Piece] {
  pieces.filter(piece => not (piece.kind is :stem and piece.is_irregular))
}

// What the piece before the one at `at` takes off its start.
pub spec fn front_drop(pieces: [Piece], at: Int) -> [u8] {
  if pieces.get(at - 1) is some(before) and before.kind is :prefix {
    before.drops.bytes
  } else {
    []
  }
}

// What the piece after the one at `at` takes off its end.
pub spec fn back_drop(pieces: [Piece], at: Int) -> [u8] {
  if pieces.get(at + 1) is some(after) and after.kind is :suffix | :link {
    after.drops.bytes
  } else {
    []
  }
}

// The piece has the letters that its neighbors drop, and they don't overlap.
pub spec fn can_drop_from(pieces: [Piece], at: Int) -> Bool {
  pieces.get(at) is some(piece)
    and piece.text.bytes.starts_with(front_drop(pieces, at))
    and piece.text.bytes.ends_with(back_drop(pieces, at))
    and front_drop(pieces, at).size + back_drop(pieces, at).size <= piece.text.size
}

pub spec fn can_join(pieces: [Piece]) -> Bool {
  every at in 0..pieces.size { can_drop_from(pieces, at) }
}

// All but the first `front` and the last `back` bytes.
pub spec fn trimmed(text: [u8], front: Int, back: Int) -> [u8] {
  if 0 <= front and 0 <= back and front + back <= text.size {
    text[front..text.size - back]
  } else {
    []
  }
}

// What their neighbors leave of the first `count` pieces.
pub spec fn joined_up_to(pieces: [Piece], count: Int) -> [u8] {
  decreases max(count, 0)

  if not 0 < count <= pieces.size { return [] }
  at = count - 1
  joined_up_to(pieces, at)
    + trimmed(pieces[at].text.bytes, front_drop(pieces, at).size, back_drop(pieces, at).size)
}

pub spec fn joined(pieces: [Piece]) -> [u8] { joined_up_to(pieces, pieces.size) }
