// Brackets list letters one by one, while NFC works on a whole text.

import /speller { Speller }
import /src/reader { BadRule }

// A slash separates a rulebook's lines.
fn compiled(lines: Str) -> Speller { Speller.compile(lines.replace(" / ", "\n")) }

fn tamil(pattern: Str) -> Speller {
  compiled("class n p / stems n பலா / suffix s n -> p / form add வை after {pattern}")
}

fn hindi(pattern: Str) -> Speller {
  compiled(
    "class n p / stems n खंड / suffix s n -> p / form add \u{94b}\u{902} after {pattern} / form add \u{947}\u{902}"
  )
}

test "two marks that NFC would join are refused, and are two letters in the other order" {
  expect tamil("[\u{bc7}\u{bbe}]") fails BadRule {
    line: 4,
    message: "in brackets, NFC would join `\u{bc7}` (U+0BC7) and `\u{bbe}` (U+0BBE) into `\u{bca}` (U+0BCA). List them in another order, or write the joined mark if that's what you mean",
  }

  expect tamil("[\u{bbe}\u{bc7}]").accepts("பலாவை")
}

test "a character that NFC would split is refused" {
  expect hindi("[\u{95c}]") fails BadRule {
    line: 4,
    message: "in brackets, NFC would split `\u{95c}` (U+095C) into `\u{921}` (U+0921) and `\u{93c}` (U+093C). Write it without brackets, in a form of its own",
  }
}

test "a mark that stays apart from the letter before it is refused" {
  expect hindi("[\u{921}\u{93c}]") fails BadRule {
    line: 4,
    message: "in brackets, `\u{921}` (U+0921) and `\u{93c}` (U+093C) would be two letters. If they're one, write it without brackets, in a form of its own. Otherwise list the mark before any letter",
  }
}

test "without brackets, a letter may be several characters" {
  speller = hindi(each("\u{95c}", "\u{921}\u{93c}"))
  expect speller.accepts("खंडें") and not speller.accepts("खंडों")
}

test "a letter and the accents that NFC joins to it are one letter" {
  speller =
    compiled("class n p / stems n ba bä bo / suffix s n -> p / form add s after [aa\u{308}]")
  expect speller.accepts("bas") and speller.accepts("bäs") and speller.check("bos") is :unknown(_)
}
