// The ways that a word may be written besides its listed one. Each changes one letter to one
// letter, so ß stays as it is among capitals.

import unicode

pub type Casing = as_listed | capitalized | all_capitals

pub fn Casing.letter(self, listed: Char, is_first: Bool) -> Char {
  match self {
    :as_listed => listed
    :capitalized => if is_first { unicode.title_char(listed) } else { listed }
    :all_capitals => unicode.upper_char(listed)
  }
}

pub fn Casing.apply(self, listed: Str) -> Text {
  var text = ""
  for letter in listed.chars { text.push_char(@letter(letter, text.is_empty())) }
  text
}
