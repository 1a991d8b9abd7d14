// What a rulebook's `capital` and `forbid` lines say, as README.md describes them. Only claims use
// this module. It knows nothing of how the reader goes through a text.

import unicode
import ./apostrophe { Apostrophe }
import ./casing { Capital }
import ./rules { is_casing_of }

pub spec fn lines_of(source: [u8]) -> [[u8]] {
  (if source.starts_with("\u{feff}") { source[3..] } else { source }).parts('\n')
}

// One of the lines is a `forbid` line, and has a word of which `text` is a casing, with the
// capitals that the lines give and this kind of apostrophe.
pub spec fn is_forbidden_by(lines: [[u8]], text: [u8], kind: Apostrophe) -> Bool {
  capitals = capitals_of(lines, kind)
  capitals.size <= Size.max_items() and has_forbid_line(lines, text, capitals, kind)
}

pub spec fn has_forbid_line(
  lines: [[u8]],
  text: [u8],
  capitals: [Capital],
  kind: Apostrophe,
) -> Bool {
  line = lines.last() else return false
  has_forbid_line(lines[..lines.size - 1], text, capitals, kind)
    or forbids(words_on(line, kind), text, capitals)
}

pub spec fn forbids(words: [Str], text: [u8], capitals: [Capital]) -> Bool {
  words.first() == "forbid" and any word in words[1..] { is_casing_of(text, word, capitals) }
}

pub spec fn capitals_of(lines: [[u8]], kind: Apostrophe) -> [Capital] {
  line = lines.last() else return []
  capitals_of(lines[..lines.size - 1], kind) + capitals_on(words_on(line, kind))
}

pub spec fn capitals_on(words: [Str]) -> [Capital] {
  ["capital", listed, all, ..] = words else return []
  first = words.get(3) else all
  (letter, _) = listed.bytes.decode_char(0) else return []
  if all.is_empty() or first.is_empty() { [] } else { [Capital { letter, all, first }] }
}

pub spec fn words_on(line: [u8], kind: Apostrophe) -> [Str] {
  text = line.utf8() else return []
  unicode.words(kind.applied(unicode.nfc(text.cut('#').0)))
}
