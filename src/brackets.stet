// Finds brackets whose text can't show which letters were meant. A pattern takes each character in
// them for one letter, once the rulebook is in NFC.

import unicode
import ./casing { is_accent }

// Takes a pattern as it was written, before NFC. Returns what's unclear, and what to write instead.
pub fn problem_in(pattern: Str) -> Text? {
  for opened in pattern.split('[').list()[1..] {
    (inside, _) = opened.cut(']')
    var rest = inside
    while rest.bytes.decode_char(0) is some((_, size)) {
      (marks, later) = unicode.split_prefix_where(rest[size..], is_accent)
      if problem_with(rest[..size + marks.size]) is some(problem) {
        return "in brackets, {problem}"
      }

      rest = later
    }
  }

  none
}

const own_form = "it without brackets, in a form of its own"

// Takes one character with all the marks that follow it.
fn problem_with(written: Str) -> Text? {
  composed = unicode.nfc(written).char_list()
  chars = written.char_list()
  if composed.size == 1 and not is_accent(chars[0]) { return none }

  for char in chars {
    parts = nfc_of([char])
    if parts.size > 1 {
      return "NFC would split {named([char])} into {named(parts)}. Write {own_form}"
    }
  }

  if unicode.is_letter(composed[0]) {
    return "{named(composed[..2])} would be two letters. If they're one, write {own_form}. "
      + "Otherwise list the mark before any letter"
  }

  // NFC also sorts marks, and has other numbers for a few, which changes nothing that they match.
  marks = chars.filter(is_accent).flat_map(mark => nfc_of([mark]))
  joined = nfc_of(marks)
  lost = more_often_in(marks, joined)
  if lost.is_empty() { return none }
  "NFC would join {named(lost)} into {named(more_often_in(joined, marks))}. "
    + "List them in another order, or write the joined mark if that's what you mean"
}

fn nfc_of(chars: [Char]) -> List<Char> {
  unicode.nfc(chars.map(char => "{char}").join("")).char_list()
}

// Returns the characters that the first list has more of than the second.
fn more_often_in(first: [Char], second: [Char]) -> List<Char> {
  var surplus = Map<Char, Int>()
  for char in first { surplus.increment(char) }
  for char in second { surplus.get_or_insert(char, 0) -= 1 }
  surplus.filter_map((char, count) => if count > 0 { some(char) } else { none })
}

// A mark is hard to see by itself, so each character's number is given too.
fn named(chars: [Char]) -> Text {
  chars.map(char => "`{char}` (U+{Int(char).hex(4).upper_ascii()})").join(" and ")
}
