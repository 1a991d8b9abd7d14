// What the tests share for compiling a rulebook and reading a verdict.

import /speller { Speller }
import /src/corrections { Limits, default_limits }

pub const no_corrections = Limits { max_corrections: 0, max_steps: 0 }

const velmish_rules: [u8] = embed "../../sample/velmish.rules"

// The sample language.
pub fn velmish() -> Speller { Speller.compile(velmish_rules) }

// A slash between two spaces separates a rulebook's lines, as a line break does.
pub fn compiled(lines: Str) -> Speller { Speller.compile(lines.replace(" / ", "\n")) }

// Returns why a rulebook is refused, as in "line 2: there's no class `n`", or else "none".
pub fn complaint(lines: Str) -> Text {
  _ = compiled(lines) catch e { return "{e}" }
  "none"
}

// Writes a right word's construction as in "lampa:noun -a+or:plural", with a star before each piece
// that's irregular.
pub fn explain(speller: Speller, word: Str) -> Text? {
  :accepted(built) = speller.check(word) else return none
  if built.spell() != word { panic("the construction doesn't spell {word}") }
  built.pieces
    .map(piece => {
      star = if piece.is_irregular { "*" } else { "" }
      dropped = if piece.drops.is_empty() { "" } else { "-{piece.drops}+" }
      "{star}{dropped}{piece.text}:{piece.name}"
    })
    .join(" ")
}

// Gives an older spelling's new one and the reform that replaced it, as in "foto since 2011".
pub fn updated(speller: Speller, word: Str) -> Text? {
  :outdated(older) = speller.check(word) else return none
  "{older.new_spelling} since {older.reform}"
}

// Returns none unless the word is forbidden or unknown.
pub fn corrections_of(
  speller: Speller,
  word: Str,
  max_corrections: u32 = default_limits.max_corrections,
) -> List<Text>? {
  match speller.check(word, Limits { ..default_limits, max_corrections }) {
    :forbidden(found) | :unknown(found) => found.words
    else => none
  }
}
