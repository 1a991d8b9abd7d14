// The ways that a word may be written besides its listed one. Each changes one letter to one
// letter, so ß stays as it is among capitals.

import unicode

pub type Casing = as_listed | capitalized | all_capitals

pub fn Casing.letter(self, listed: Char, is_first: Bool) -> Char {
  match self {
    :as_listed => listed
    :capitalized => if is_first { unicode.title_char(listed) } else { listed }
    :all_capitals => unicode.upper_char(listed)
  }
}

pub fn Casing.apply(self, listed: Str) -> Text {
  var text = ""
  for letter in listed.chars { text.push_char(@letter(letter, text.is_empty())) }
  text
}

// Returns the casing that the writer of a misspelled word seems to have meant.
pub fn Casing.guess(word: Str) -> Casing {
  letters = word.char_list()
  if letters.count(unicode.is_upper) > 1 and not letters.any(has_capital) { return :all_capitals }
  if letters.first() is some(first) and unicode.lower_char(first) != first {
    :capitalized
  } else {
    :as_listed
  }
}

fn has_capital(letter: Char) -> Bool { unicode.upper_char(letter) != letter }
