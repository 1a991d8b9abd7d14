fn words(text: [u8]) -> Text {
  var found = List<Text>(), rest = text
  while first_word(rest) is some(span) {
    found.push(rest[span.start..span.end].utf8_lossy())
    rest = rest[span.end..]
  }

  found.join("|")
}

test words {
  ""                                => ""
  "«Ärlig», sa\u{a0}mor…på"         => "Ärlig|sa|mor|på"
  "lesare-eld -a- b--c d'e f’g 'h'" => "lesare-eld|a|b|c|d'e|f’g|h"
  "1952 3-4 ma1a 5-tal 6"           => "ma1a|5-tal"
  "sko\u{308}l"                     => "sko\u{308}l"
}

test "a soft or unbreakable hyphen doesn't cut a word in two" {
  word = each("mor\u{ad}hus", "lesare\u{2011}hus")
  expect words(word) == word
}

test "an emoji isn't a word, or a part of the next one" {
  expect words("\u{2764}\u{fe0f} 1\u{fe0f}\u{20e3} \u{2764}\u{fe0f}hus") == "hus"
}

test "a byte that isn't UTF-8 stays in its word" {
  expect words([' ', 's', 'k', 0xf6, 'l', ' ', 0xc3]) == "sk\u{fffd}l|\u{fffd}"
}

// What a reader takes for one word.
table Word   | text: Str {
  plain      | "hus"
  accented   | "sko\u{308}la\u{301}"
  hyphenated | "a-b\u{2010}c\u{2011}d"
  elided     | "d'e’f"
  numbered   | "5-tal"
  variant    | "葛\u{e0100}"
}

// What a reader takes for no word.
table Gap    | text: Str {
  space      | " "
  zero_width | "\u{200b}"
  dash       | "--"
  number     | " 19-52 "
  heart      | "\u{2764}\u{fe0f}"
  keycap     | " 1\u{fe0f}\u{20e3} "
  unequal    | "=\u{338}"
}

table Unseen    | text: Str {
  soft_hyphen   | "\u{ad}"
  non_joiner    | "\u{200c}"
  joiner        | "\u{200d}"
  left_to_right | "\u{200e}"
  word_joiner   | "\u{2060}"
  order_mark    | "\u{feff}"
}

test "a document's words are found, whatever is between them or unseen inside them" (
  parts: List<(Gap, Word)>,
  hidden: List<(Size, Unseen)>,
) {
  var chars = parts.flat_map(((gap, word)) => "{gap.text}{word.text}".char_list())
  for (place, unseen) in hidden {
    chars.insert(place % (chars.size + 1), unseen.text.char_list()[0])
  }

  var found = words(chars.map(char => "{char}").join(""))
  for unseen in Unseen.all { found = found.replace(unseen.text, "") }
  expect found == parts.map(((_, word)) => word.text).join("|")
}
