// Finds the words in a document, which C has no easy way to do in UTF-8.

must not panic

import unicode
import ./apostrophe
import ./casing { is_accent_category }

// In bytes. The one at `end` is the first that isn't in the word.
pub data Span { start: Size, end: Size }

// Returns where the first word in `text` is. A word is a run of letters and digits with their
// accents, which a single hyphen or apostrophe may join to another run. An invisible character,
// such as a soft hyphen, doesn't end it. Bare numbers are passed over. Bytes that aren't UTF-8
// count as letters, so that the word that has them is reported and not cut in two. An apostrophe at
// either end is left out, since only `Speller.first_word` can tell it from a quotation mark.
export fn first_word(text: [u8]) -> Span? {
  claim if result is some(span) { span.start < span.end <= text.size }

  var at = 0, start = 0, end = 0, has_letter = false, is_after_joiner = false
  while at < text.size {
    (kind, size) = kind_at(text, at)
    is_inside = start < end
    if kind is :letter | :digit or (kind is :mark and is_inside) {
      if not is_inside { start = at }
      end = at + size
      has_letter = has_letter or kind is :letter
      is_after_joiner = false
    } else if kind is :joiner and is_inside and not is_after_joiner {
      is_after_joiner = true
    } else if kind is not :invisible {
      if has_letter { break }
      start = end
    }

    at += size
  }

  if has_letter { Span { start, end } } else { none }
}

// Widens a word by the apostrophe just before it and the one just after it, if it has them.
pub fn with_apostrophes(text: [u8], word: Span) -> Span {
  proved require word.start < word.end <= text.size
  claim result.start <= word.start and word.end <= result.end <= text.size

  Span {
    start: word.start - apostrophe.size_at_end(text[..word.start]),
    end: word.end + apostrophe.size_at_start(text[word.end..]),
  }
}

// A mark belongs to what's before it, which may be a letter, or a symbol such as an emoji.
type Kind = letter | digit | mark | joiner | invisible | other

// It's invisible, but it's there to part two words.
const zero_width_space: Char = '\u{200b}'

// Returns the kind of a character, and its size.
fn kind_at(text: [u8], at: Size) -> (Kind, Size) {
  (char, size) = text.decode_char(at) else return (:letter, 1)
  if unicode.is_letter(char) { return (:letter, size) }
  category = unicode.category(char)
  if is_accent_category(category) { return (:mark, size) }
  kind: Kind = match category {
    :decimal_number => :digit
    :format if char != zero_width_space => :invisible
    else => if is_joiner(char) { :joiner } else { :other }
  }

  (kind, size)
}

fn is_joiner(char: Char) -> Bool {
  char is '-' | '\u{2010}' | '\u{2011}' or apostrophe.kind_of(char) is not none
}
