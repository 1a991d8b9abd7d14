// The two kinds of apostrophe, which count as one letter.

pub table Apostrophe | letter: Char | first_byte: u8 {
  straight           | '\''         | 0x27
  curly              | '’'          | 0xe2
}

// Returns none if the letter isn't an apostrophe.
table kind_of(letter: Char) -> Apostrophe? {
  '\'' => :straight
  '’'  => :curly
  else => none
}

// Gives every apostrophe in a text this kind.
pub fn Apostrophe.apply(self, text: Str) -> Text {
  if not @may_change(text) { return text }
  var changed = ""
  for letter in text.chars {
    changed.push_char(if kind_of(letter) is none { letter } else { @letter })
  }

  changed
}

// Returns false for most texts, which then needn't be copied.
pub fn Apostrophe.may_change(self, text: Str) -> Bool {
  (if self is :straight { Apostrophe.curly } else { Apostrophe.straight }).may_be_in(text)
}

// Looking for one byte is much quicker than reading the letters.
fn Apostrophe.may_be_in(self, text: [u8]) -> Bool { text.has(@first_byte) }

// Returns the kind of each of a word's apostrophes, in order.
pub fn kinds_in(word: Str) -> List<Apostrophe> {
  if not Apostrophe.all.any(kind => kind.may_be_in(word)) { return [] }
  word.chars.filter_map(kind_of)
}

// Gives a word's apostrophes these kinds, in order. Any further ones stay as they are.
pub fn with_kinds(word: Str, kinds: [Apostrophe]) -> Text {
  var text = "", count = 0
  for letter in word.chars {
    if kind_of(letter) is none {
      text.push_char(letter)
    } else {
      text.push_char(kinds.get(count)?.letter else letter)
      count += 1
    }
  }

  text
}
