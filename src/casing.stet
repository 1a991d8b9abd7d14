// The ways that a word may be written besides its listed one. Each changes one letter to one
// letter, so ß stays as it is among capitals.

import unicode

pub type Casing = as_listed | capitalized | all_capitals

pub type Letters = Text where it.size > 0

// A language's own capital for one letter, which takes the place of Unicode's.
pub data Capital {
  letter: Char,
  // What stands for it in a word that's all in capitals.
  all: Letters,
  // What stands for it as a word's first capital.
  first: Letters,
}

pub fn Casing.letter(self, listed: Char, is_first: Bool) -> Char {
  match self {
    :as_listed => listed
    :capitalized => if is_first { unicode.title_char(listed) } else { listed }
    :all_capitals => unicode.upper_char(listed)
  }
}

pub fn Casing.apply(self, listed: Str) -> Text {
  claim result.bytes == @applied(listed.bytes)

  var text = ""
  spec var done: [u8] = []
  for letter in listed.chars {
    invariant is_utf8(done) and done + _rest.bytes == listed.bytes
    invariant text.bytes == @applied(done) and text.is_empty() == (done.size == 0)

    proof one_more_letter(self, done, letter)
    text.push_char(@letter(letter, text.is_empty()))
    spec done += encoded(letter)
  }

  text
}

// Like `apply`, but gives the same text, in NFC, however the accents were written. `apply` leaves ǰ
// alone, since no one letter is its capital, while it does change a j with a separate accent.
pub fn Casing.apply_composed(self, listed: Str) -> Text {
  claim result.bytes == @composed(listed)

  unicode.nfc(@apply(unicode.nfd(listed)))
}

pub spec fn Casing.composed(self, listed: Str) -> [u8] {
  unicode.nfc_spec(@applied(unicode.nfd(listed).bytes))
}

// Returns the casing that has the capitals of both.
pub fn Casing.then(self, other: Casing) -> Casing {
  if self is :as_listed or other is :all_capitals { other } else { self }
}

pub spec fn encoded(letter: Char) -> [u8] { utf8_of(Int(letter)) }

// What `apply` gives: each letter in turn, in this casing.
pub spec fn Casing.applied(self, listed: [u8]) -> [u8] { @applied_to_points(utf8_chars(listed)) }

spec fn Casing.applied_to_points(self, points: [Int]) -> [u8] {
  last = points.last() else return []
  letter = letter_for(last)
  @applied_to_points(points[..points.size - 1]) + encoded(@letter(letter, points.size == 1))
}

spec fn letter_for(point: Int) -> Char { Char.of(u32.of(point) else 0) else ' ' }

pub proof fn one_more_letter(casing: Casing, listed: [u8], letter: Char) {
  require is_utf8(listed)
  claim is_utf8(listed + encoded(letter))
  claim casing.applied(listed + encoded(letter))
    == casing.applied(listed) + encoded(casing.letter(letter, listed.size == 0))

  utf8_push(listed, Int(letter))
  if listed.size > 0 { utf8_rest(listed) }
}

// Returns the casing that the writer of a misspelled word seems to have meant.
pub fn Casing.guess(word: Str) -> Casing {
  letters = word.char_list()
  if letters.count(unicode.is_upper) > 1 and not letters.any(has_capital) { return :all_capitals }
  if letters.first() is some(first) and unicode.lower_char(first) != first {
    :capitalized
  } else {
    :as_listed
  }
}

pub fn is_accent(char: Char) -> Bool {
  unicode.category(char) is :nonspacing_mark | :spacing_mark | :enclosing_mark
}

fn has_capital(letter: Char) -> Bool { unicode.upper_char(letter) != letter }

// The casing of what comes after some letters.
pub spec fn Casing.after(self, letters: [u8]) -> Casing {
  if self is :capitalized and letters.size > 0 { :as_listed } else { self }
}

pub proof fn applies_in_parts(casing: Casing, start: [u8], rest: [u8]) {
  require is_utf8(start)
  claim casing.applied(start + rest) == casing.applied(start) + casing.after(start).applied(rest)
  claim (casing.applied(start).size == 0) == (start.size == 0)

  applies_to_both(casing, utf8_chars(start), utf8_chars(rest), casing.after(start))
}

proof fn applies_to_both(casing: Casing, start: [Int], rest: [Int], later: Casing) {
  require later == if casing is :capitalized and start.size > 0 { Casing.as_listed } else { casing }
  claim casing.applied_to_points(start + rest)
    == casing.applied_to_points(start) + later.applied_to_points(rest)

  if rest.size > 0 { applies_to_both(casing, start, rest[..rest.size - 1], later) }
}

pub proof fn keeps_start(casing: Casing, start: [u8], all: [u8]) {
  require is_utf8(start), all.starts_with(start)
  claim casing.applied(all).starts_with(casing.applied(start))

  applies_in_parts(casing, start, all[start.size..])
}
