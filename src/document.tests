fn words(text: [u8]) -> Text {
  var found = List<Text>(), rest = text
  while first_word(rest) is some(span) {
    found.push(rest[span.start..span.end].utf8_lossy())
    rest = rest[span.end..]
  }

  found.join("|")
}

test words {
  ""                                => ""
  "«Ärlig», sa\u{a0}mor…på"         => "Ärlig|sa|mor|på"
  "lesare-eld -a- b--c d'e f’g 'h'" => "lesare-eld|a|b|c|d'e|f’g|h"
  "1952 3-4 ma1a 5-tal 6"           => "ma1a|5-tal"
  "sko\u{308}l"                     => "sko\u{308}l"
}

test "a soft or unbreakable hyphen doesn't cut a word in two" {
  word = each("mor\u{ad}hus", "lesare\u{2011}hus")
  expect words(word) == word
}

test "an emoji isn't a word, or a part of the next one" {
  expect words("\u{2764}\u{fe0f} 1\u{fe0f}\u{20e3} \u{2764}\u{fe0f}hus") == "hus"
}

test "a byte that isn't UTF-8 stays in its word" {
  expect words([' ', 's', 'k', 0xf6, 'l', ' ', 0xc3]) == "sk\u{fffd}l|\u{fffd}"
}
