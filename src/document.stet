// Finds the words in a document, which C has no easy way to do in UTF-8.

must not panic

import unicode

// In bytes. The one at `end` is the first that isn't in the word.
pub data Span { start: Size, end: Size }

// Returns where the first word in `text` is. A word is a run of letters, accents and digits, which
// a single hyphen or apostrophe may join to another run. Bare numbers are passed over. Bytes that
// aren't UTF-8 count as letters, so that the word that has them is reported and not cut in two.
export fn first_word(text: [u8]) -> Span? {
  claim if result is some(span) { span.start < span.end <= text.size }

  var at = 0, start = 0, end = 0, has_letter = false
  while at < text.size {
    (kind, size) = kind_at(text, at)
    is_inside = start < end
    if kind is :letter | :digit {
      if not is_inside { start = at }
      end = at + size
      has_letter = has_letter or kind is :letter
    } else if not (kind is :joiner and is_inside and end == at) {
      if has_letter { break }
      start = end
    }

    at += size
  }

  if has_letter { Span { start, end } } else { none }
}

type Kind = letter | digit | joiner | other

// Returns the kind of a character, and its size.
fn kind_at(text: [u8], at: Size) -> (Kind, Size) {
  (char, size) = text.decode_char(at) else return (:letter, 1)
  if unicode.is_letter(char) or unicode.category(char).label.starts_with("M") {
    return (:letter, size)
  }

  if unicode.is_digit(char) { return (:digit, size) }
  (if char is '-' | '\'' | '’' { :joiner } else { :other }, size)
}
