// What holds for any input. tests/ has a file for each feature.

import ./tests/support/helpers { velmish }

test "bytes that aren't UTF-8 are no word" {
  latin1: [u8; 4] = ['s', 'k', 0xf6, 'l']
  expect not velmish().accepts(latin1) and velmish().check(latin1) is :not_utf8
}

test "any text gets a verdict" (word: Text) { expect velmish().check(word) is not :not_utf8 }

test "an empty rulebook accepts nothing" { expect not Speller.compile("").accepts(each("", "a")) }
