// How a word is built, in a form that needs no rulebook to follow.

import ./casing { Casing }

pub type Kind = stem | prefix | suffix | link

// One stem or affix of a word.
pub data Piece {
  kind: Kind,
  // An affix's name in the rulebook, or a stem's class.
  name: Text,
  // Its letters, including any that a neighbor drops. A suffix or a link may have none.
  text: Text,
  // The letters that it takes off its neighbor: off the start of the next piece for a prefix, and
  // off the end of the previous one for a suffix or a link. It's empty for a stem.
  drops: Text,
}

pub data Construction {
  // In the order in which they're written.
  pieces: List<Piece>,
  // The class of the whole word.
  word_class: Text,
  // What's done to the letters once the pieces are joined.
  casing: Casing,
}

// Applies the affixes to the stems, and then the casing. Returns none if an affix drops letters
// that its neighbor lacks.
export fn Construction.spell(self) -> Text? {
  var word = ""
  for at, piece in @pieces {
    var letters = piece.text[..]
    if @pieces.get(at - 1) is some(before) and before.kind is :prefix {
      letters = try letters.strip_prefix(before.drops)
    }

    if @pieces.get(at + 1) is some(after) and after.kind is :suffix | :link {
      letters = try letters.strip_suffix(after.drops)
    }

    word.add(letters)
  }

  @casing.apply(word)
}
