// The two kinds of apostrophe, which count as one letter.

import unicode

pub table Apostrophe | letter: Char | text: Str | first_byte: u8 {
  straight           | '\''         | "'"       | 0x27
  curly              | '’'          | "’"       | 0xe2
}

// Returns none if the letter isn't an apostrophe.
pub table kind_of(letter: Char) -> Apostrophe? {
  '\'' => :straight
  '’'  => :curly
  else => none
}

// Gives every apostrophe in a text this kind.
pub fn Apostrophe.apply(self, text: Str) -> Text {
  claim utf8_chars(result.bytes) == @applied_to_points(utf8_chars(text.bytes))

  claim result == @applied(text) by { unicode.utf8_round_trips_text(result.bytes) }
  claim never panics
  claim terminates

  if not @may_change(text) { return text }
  var changed = ""
  spec var done: [Int] = []
  for letter in text.chars {
    invariant done + utf8_chars(_rest.bytes) == utf8_chars(text.bytes)

    // Of the letters so far, only the apostrophes have changed.
    invariant utf8_chars(changed.bytes) == @applied_to_points(done)

    proof utf8_push(changed.bytes, Int(letter))
    proof utf8_push(changed.bytes, Int(@letter))
    spec done += [Int(letter)]
    changed.push_char(if kind_of(letter) is none { letter } else { @letter })
  }

  changed
}

// Returns false for most texts, which then needn't be copied.
pub fn Apostrophe.may_change(self, text: Str) -> Bool {
  claim result or @applied(text) == text by {
    has_first_bytes(text.bytes)
    unicode.utf8_round_trips_text(text.bytes)
  }

  (if self is :straight { Apostrophe.curly } else { Apostrophe.straight }).may_be_in(text)
}

// Looking for one byte is much quicker than reading the letters.
fn Apostrophe.may_be_in(self, text: [u8]) -> Bool { text.has(@first_byte) }

// Returns the kind of each of a word's apostrophes, in order.
pub fn kinds_in(word: Str) -> List<Apostrophe> {
  claim result == kinds_among(utf8_chars(word.bytes))

  proof has_first_bytes(word.bytes)
  if not Apostrophe.all.any(kind => kind.may_be_in(word)) { return [] }
  word.chars.filter_map(kind_of)
}

// Returns whether a text begins or ends with an apostrophe.
pub fn is_at_either_end(text: Str) -> Bool { size_at_start(text) > 0 or size_at_end(text) > 0 }

// Returns the size of the apostrophe that a text begins with, or 0 if it has none there.
pub fn size_at_start(text: [u8]) -> Size {
  claim result <= text.size

  for kind in Apostrophe.all {
    if text.starts_with(kind.text) { return kind.text.size }
  }

  0
}

// The same for the one that it ends with.
pub fn size_at_end(text: [u8]) -> Size {
  claim result <= text.size

  for kind in Apostrophe.all {
    if text.ends_with(kind.text) { return kind.text.size }
  }

  0
}

// Gives a word's apostrophes these kinds, in order. Any further ones stay as they are.
pub fn with_kinds(word: Str, kinds: [Apostrophe]) -> Text {
  claim utf8_chars(result.bytes) == given_kinds(utf8_chars(word.bytes), kinds)
  claim never panics
  claim terminates

  var text = "", count = 0
  spec var done: [Int] = []
  for letter in word.chars {
    invariant done + utf8_chars(_rest.bytes) == utf8_chars(word.bytes)
    invariant utf8_chars(text.bytes) == given_kinds(done, kinds)
    invariant count == done.count(is_apostrophe) and count <= word.size - _rest.size

    proof utf8_push(text.bytes, Int(letter))
    proof utf8_push(text.bytes, Int(kinds.get(count)?.letter else letter))
    spec done += [Int(letter)]
    if kind_of(letter) is none {
      text.push_char(letter)
    } else {
      text.push_char(kinds.get(count)?.letter else letter)
      count += 1
    }
  }

  text
}

pub spec fn is_apostrophe(point: Int) -> Bool { point == 0x27 or point == 0x2019 }

pub spec fn differ_only_in_kinds(first: [Int], second: [Int]) -> Bool {
  first.size == second.size and every at, point in first {
    point == second[at] or is_apostrophe(point) and is_apostrophe(second[at])
  }
}

// What `apply` gives. It's no word at all if it would be longer than any text can be.
pub spec fn Apostrophe.applied(self, text: Str) -> Str {
  opaque

  claim result.size <= Size.max_items()
  claim result.size == 0
      or utf8_chars(result.bytes) == @applied_to_points(utf8_chars(text.bytes)) by {
    unicode.utf8_decodes_to_scalars(text.bytes)
    unicode.utf8_round_trips_chars(@applied_to_points(utf8_chars(text.bytes)))
  }

  bytes = unicode.utf8_of_chars(@applied_to_points(utf8_chars(text.bytes)))
  if bytes.size <= Size.max_items() and bytes.utf8() is some(changed) { changed } else { "" }
}

pub spec fn Apostrophe.applied_to_points(self, points: [Int]) -> [Int] {
  points.map(point => if is_apostrophe(point) { Int(@letter) } else { point })
}

pub spec fn kinds_among(points: [Int]) -> [Apostrophe] {
  points.filter(is_apostrophe)
    .map(point => if point == 0x27 { Apostrophe.straight } else { Apostrophe.curly })
}

// What `with_kinds` gives, in code points.
pub spec fn given_kinds(points: [Int], kinds: [Apostrophe]) -> [Int] {
  claim if kinds.size == 0 { result == points }

  last = points.last() else return []
  earlier = points[..points.size - 1]
  if is_apostrophe(last) and kinds.get(earlier.count(is_apostrophe)) is some(kind) {
    given_kinds(earlier, kinds) + [Int(kind.letter)]
  } else {
    given_kinds(earlier, kinds) + [last]
  }
}

proof fn has_first_bytes(text: [u8]) {
  claim if utf8_chars(text).has(0x27) { text.has(0x27) }
  claim if utf8_chars(text).has(0x2019) { text.has(0xe2) }

  if text.size > 0 and utf8_whole(text, 0) { has_first_bytes(text[utf8_width(text[0])..]) }
}

// Whichever kind a word's apostrophes have been given, its own kinds bring it back.
pub proof fn restores(points: [Int], kind: Apostrophe, kinds: [Apostrophe]) {
  require kinds_among(points).is_prefix_of(kinds)
  claim given_kinds(kind.applied_to_points(points), kinds) == points
  claim kind.applied_to_points(points).count(is_apostrophe) == kinds_among(points).size

  if points.size > 0 { restores(points[..points.size - 1], kind, kinds) }
}
