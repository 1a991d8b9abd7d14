// The ways that a word may be written besides its listed one. Unless the language has its own
// capital for a letter, each changes it to one letter, so ß stays as it is among capitals.

import unicode

pub type Casing = as_listed | capitalized | all_capitals

pub type Letters = Text where it.size > 0

// A language's own capital for one letter, which takes the place of Unicode's.
pub data Capital {
  letter: Char,
  // What stands for it in a word that's all in capitals.
  all: Letters,
  // What stands for it as a word's first capital.
  first: Letters,
}

// Returns the language's own capital for a letter, if it has one and this casing calls for it.
pub fn Casing.own_capital(self, listed: Char, is_first: Bool, capitals: [Capital]) -> Str? {
  from capitals
  claim if result is some(letters) { letters.size > 0 }

  if capitals.is_empty() { return none }
  if self is :as_listed or (self is :capitalized and not is_first) { return none }
  own = try capitals.first_where(capital => capital.letter == listed)
  if self is :all_capitals { own.all[..] } else { own.first[..] }
}

// Returns what any other letter becomes.
pub fn Casing.letter(self, listed: Char, is_first: Bool) -> Char {
  match self {
    :as_listed => listed
    :capitalized => if is_first { unicode.title_char(listed) } else { listed }
    :all_capitals => unicode.upper_char(listed)
  }
}

pub fn Casing.apply(self, listed: Str, capitals: [Capital]) -> Text {
  claim result.bytes == @applied(listed.bytes, capitals)

  var text = ""
  spec var done: [u8] = []
  for letter in listed.chars {
    invariant is_utf8(done) and done + _rest.bytes == listed.bytes
    invariant text.bytes == @applied(done, capitals) and text.is_empty() == (done.size == 0)

    proof one_more_letter(self, done, letter, capitals)
    if @own_capital(letter, text.is_empty(), capitals) is some(own) {
      text.add(own)
    } else {
      text.push_char(@letter(letter, text.is_empty()))
    }

    spec done += encoded(letter)
  }

  text
}

// Like `apply`, but gives the same text, in NFC, however the accents were written. `apply` leaves ǰ
// alone, since no one letter is its capital, while it does change a j with a separate accent. A
// letter that has a capital of the language's own has to be given whole.
pub fn Casing.apply_composed(self, listed: Str, capitals: [Capital]) -> Text {
  claim result.bytes == @composed(listed, capitals)

  unicode.nfc(@apply(decomposed(listed, capitals), capitals))
}

pub spec fn Casing.composed(self, listed: Str, capitals: [Capital]) -> [u8] {
  unicode.nfc_spec(@applied(separated(listed, capitals), capitals))
}

// Separates the accents, except from the letters whose own capitals would then be lost.
fn decomposed(word: Str, capitals: [Capital]) -> Text {
  claim result.bytes == separated(word, capitals)

  if not has_any_own(word, capitals) { return unicode.nfd(word) }
  var text = ""
  spec var done: [u8] = []
  for letter in word.chars {
    invariant is_utf8(done) and done + _rest.bytes == word.bytes
    invariant text.bytes == separated_points(utf8_chars(done), capitals)

    proof utf8_push(done, Int(letter))
    if has_own(letter, capitals) {
      text.push_char(letter)
    } else {
      text.add(unicode.nfd("{letter}"))
    }

    spec done += encoded(letter)
  }

  text
}

spec fn separated(word: Str, capitals: [Capital]) -> [u8] {
  if has_any_own(word, capitals) {
    separated_points(utf8_chars(word.bytes), capitals)
  } else {
    unicode.nfd(word).bytes
  }
}

spec fn separated_points(points: [Int], capitals: [Capital]) -> [u8] {
  last = points.last() else return []
  letter = letter_for(last)
  separated_points(points[..points.size - 1], capitals)
    + if has_own(letter, capitals) { encoded(letter) } else { unicode.nfd("{letter}").bytes }
}

fn has_any_own(word: Str, capitals: [Capital]) -> Bool {
  not capitals.is_empty() and word.chars.any(letter => has_own(letter, capitals))
}

fn has_own(letter: Char, capitals: [Capital]) -> Bool { capitals.any(own => own.letter == letter) }

// Takes a word in this casing, and returns how it would be written if its accents had been composed
// before it got its capitals. With `capital é E`, that turns an E with a separate accent into E.
pub fn Casing.recased(self, word: Str, capitals: [Capital]) -> Text {
  claim never panics
  claim terminates

  var listed = ""
  for letter in word.chars {
    listed.push_char(@small_letter(letter, listed.is_empty(), capitals))
  }

  @apply_composed(unicode.nfc(listed), capitals)
}

// Returns a letter that this casing writes as `written`, and a small one if it can.
fn Casing.small_letter(self, written: Char, is_first: Bool, capitals: [Capital]) -> Char {
  small = unicode.lower_char(written)
  if @writes_as(small, written, is_first, capitals) { return small }
  capitals.first_where(own => @writes_as(own.letter, written, is_first, capitals))?.letter
    else written
}

fn Casing.writes_as(
  self,
  listed: Char,
  written: Char,
  is_first: Bool,
  capitals: [Capital],
) -> Bool {
  own = @own_capital(listed, is_first, capitals) else return @letter(listed, is_first) == written
  only_letter(own) == written
}

// Returns none unless the text is a single letter.
pub fn only_letter(text: Str) -> Char? {
  (letter, size) = try text.bytes.decode_char(0)
  if size == text.size { letter } else { none }
}

// Returns whether this casing gives more capitals than the other. They're declared in that order.
pub fn Casing.is_stronger_than(self, other: Casing) -> Bool { Int(self) > Int(other) }

// Returns the stronger of the two, which has the capitals of both.
pub fn Casing.at_least(self, other: Casing) -> Casing {
  if other.is_stronger_than(self) { other } else { self }
}

pub spec fn encoded(letter: Char) -> [u8] { utf8_of(Int(letter)) }

// What stands for one letter in this casing.
pub spec fn Casing.written(self, listed: Char, is_first: Bool, capitals: [Capital]) -> [u8] {
  claim result.size > 0

  if @own_capital(listed, is_first, capitals) is some(own) {
    own.bytes
  } else {
    encoded(@letter(listed, is_first))
  }
}

// What `apply` gives: each letter in turn, in this casing.
pub spec fn Casing.applied(self, listed: [u8], capitals: [Capital]) -> [u8] {
  @applied_to_points(utf8_chars(listed), capitals)
}

spec fn Casing.applied_to_points(self, points: [Int], capitals: [Capital]) -> [u8] {
  last = points.last() else return []
  @applied_to_points(points[..points.size - 1], capitals)
    + @written(letter_for(last), points.size == 1, capitals)
}

spec fn letter_for(point: Int) -> Char { Char.of(u32.of(point) else 0) else ' ' }

pub proof fn one_more_letter(casing: Casing, listed: [u8], letter: Char, capitals: [Capital]) {
  require is_utf8(listed)
  claim is_utf8(listed + encoded(letter))
  claim casing.applied(listed + encoded(letter), capitals)
    == casing.applied(listed, capitals) + casing.written(letter, listed.size == 0, capitals)

  utf8_push(listed, Int(letter))
  if listed.size > 0 { utf8_rest(listed) }
}

// Returns whether two words have the same letters, apart from which of them are capitals. It isn't
// enough that they look the same in all capitals, as daß and dass may.
pub fn differ_only_in_capitals(first: Str, second: Str, capitals: [Capital]) -> Bool {
  (first_casings, second_casings) = (casings_in(first, capitals), casings_in(second, capitals))
  var first_rest = first, second_rest = second
  while first_rest.bytes.decode_char(0) is some((a, a_size))
      and second_rest.bytes.decode_char(0) is some((b, b_size)) {
    if folded(a, capitals) == folded(b, capitals) {
      (first_rest, second_rest) = (first_rest[a_size..], second_rest[b_size..])
    } else if after_capital(second_rest, a, second_casings, capitals) is some(rest) {
      (first_rest, second_rest) = (first_rest[a_size..], rest)
    } else if after_capital(first_rest, b, first_casings, capitals) is some(rest) {
      (first_rest, second_rest) = (rest, second_rest[b_size..])
    } else {
      return false
    }
  }

  first_rest.is_empty() and second_rest.is_empty()
}

// Returns the casings that a word's capitals may come from.
fn casings_in(word: Str, capitals: [Capital]) -> List<Casing> {
  is_all_capitals = Casing.all_capitals.apply(word, capitals) == word
  if is_all_capitals { [:all_capitals, :capitalized] } else { [:capitalized] }
}

// Returns the rest of a text that begins with the language's own capital for `letter`.
fn after_capital(text: Str, letter: Char, casings: [Casing], capitals: [Capital]) -> Str? {
  from text

  for casing in casings {
    own = try casing.own_capital(letter, true, capitals)
    if text.strip_prefix(own) is some(rest) { return rest }
  }

  none
}

// Returns Unicode's capital for a letter, unless the language has its own.
fn folded(letter: Char, capitals: [Capital]) -> Char {
  if has_own(letter, capitals) { letter } else { unicode.upper_char(letter) }
}

// Returns what a letter and its capital both count as, when edits are counted. A letter counts as
// itself if its capital is several letters, or if it would make two small letters count as one.
pub inline fn edit_key(letter: Char, capitals: [Capital]) -> Char {
  if capitals.is_empty() { unicode.upper_char(letter) } else { own_edit_key(letter, capitals) }
}

fn own_edit_key(letter: Char, capitals: [Capital]) -> Char {
  claim never panics
  claim terminates

  usual = unicode.upper_char(letter)
  own = capitals.first_where(each => each.letter == letter) else return usual
  for text in [own.first[..], own.all[..]] {
    capital = only_letter(text) else continue
    if capital == usual or not is_shared(capital, letter, capitals) { return capital }
  }

  letter
}

// Returns whether a capital stands for some other letter than `owner`.
fn is_shared(capital: Char, owner: Char, capitals: [Capital]) -> Bool {
  small = unicode.lower_char(capital)
  if small != capital and not has_own(small, capitals) { return true }
  capitals.any(own => {
    own.letter != owner
      and own.letter != capital
      and (only_letter(own.first) == capital or only_letter(own.all) == capital)
  })
}

// Returns the casing that the writer of a misspelled word seems to have meant.
pub fn Casing.guess(word: Str, capitals: [Capital]) -> Casing {
  letters = word.char_list()
  if letters.count(letter => unicode.is_upper(letter) or is_own_capital(letter, capitals)) > 1
      and not letters.any(letter => is_out_of_place_among_capitals(letter, capitals)) {
    return :all_capitals
  }

  first = letters.first() else return :as_listed
  if unicode.lower_char(first) != first or is_own_capital(first, capitals) {
    :capitalized
  } else {
    :as_listed
  }
}

// A language may take its capitals from letters that Unicode gives no case.
fn is_own_capital(letter: Char, capitals: [Capital]) -> Bool {
  capitals.any(
    own => own.letter != letter and (begins(own.first, letter) or begins(own.all, letter))
  ) and not unicode.is_lower(letter)
}

fn begins(text: Str, letter: Char) -> Bool {
  text.bytes.decode_char(0) is some((first, _)) and first == letter
}

fn is_out_of_place_among_capitals(letter: Char, capitals: [Capital]) -> Bool {
  unicode.upper_char(letter) != letter and not capitals.any(own => own.all.chars.has(letter))
}

// Returns whether a word is listed with a capital that this casing wouldn't give it anyway.
pub fn Casing.adds_capitals(self, listed: Str, capitals: [Capital]) -> Bool {
  claim never panics
  claim terminates

  var is_first = true
  for letter in listed.chars {
    small = unicode.lower_char(letter)
    if @own_capital(small, is_first, capitals) is none
        and @letter(small, is_first) != @letter(letter, is_first) {
      return true
    }

    is_first = false
  }

  false
}

pub fn is_accent(char: Char) -> Bool { is_accent_category(unicode.category(char)) }

pub fn is_accent_category(category: unicode.Category) -> Bool {
  category is :nonspacing_mark | :spacing_mark | :enclosing_mark
}

// The casing of what comes after some letters.
pub spec fn Casing.after(self, letters: [u8]) -> Casing {
  if self is :capitalized and letters.size > 0 { :as_listed } else { self }
}

pub proof fn applies_in_parts(casing: Casing, start: [u8], rest: [u8], capitals: [Capital]) {
  require is_utf8(start)
  claim casing.applied(start + rest, capitals)
    == casing.applied(start, capitals) + casing.after(start).applied(rest, capitals)
  claim (casing.applied(start, capitals).size == 0) == (start.size == 0)

  applies_to_both(casing, utf8_chars(start), utf8_chars(rest), casing.after(start), capitals)
}

proof fn applies_to_both(
  casing: Casing,
  start: [Int],
  rest: [Int],
  later: Casing,
  capitals: [Capital],
) {
  require later == if casing is :capitalized and start.size > 0 { Casing.as_listed } else { casing }
  claim casing.applied_to_points(start + rest, capitals)
    == casing.applied_to_points(start, capitals) + later.applied_to_points(rest, capitals)

  if rest.size > 0 {
    applies_to_both(casing, start, rest[..rest.size - 1], later, capitals)
  }
}

pub proof fn keeps_start(casing: Casing, start: [u8], all: [u8], capitals: [Capital]) {
  require is_utf8(start), all.starts_with(start)
  claim casing.applied(all, capitals).starts_with(casing.applied(start, capitals))

  applies_in_parts(casing, start, all[start.size..], capitals)
}
