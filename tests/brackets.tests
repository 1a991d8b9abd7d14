// Brackets list letters one by one, while NFC works on a whole text.

import /speller { Speller }
import /src/bad_rule { BadRule }
import ./support/helpers { compiled }
import ./support/language_model { all_lists }

fn tamil(pattern: Str) -> Speller {
  compiled("class n p / stems n பலா / suffix s n -> p / form add வை after {pattern}")
}

fn hindi(pattern: Str) -> Speller {
  compiled(
    "class n p / stems n खंड / suffix s n -> p / form add \u{94b}\u{902} after {pattern} / form add \u{947}\u{902}"
  )
}

test "two marks that NFC would join are refused, and are two letters in the other order" {
  expect tamil("[\u{bc7}\u{bbe}]") fails BadRule {
    line: 4,
    message: "in brackets, NFC would join `\u{bc7}` (U+0BC7) and `\u{bbe}` (U+0BBE) into `\u{bcb}` (U+0BCB). List them in another order, or write the joined mark if that's what you mean",
  }

  expect tamil("[\u{bbe}\u{bc7}]").accepts("பலாவை")
}

test "a character that NFC would split is refused" {
  expect hindi("[\u{95c}]") fails BadRule {
    line: 4,
    message: "in brackets, NFC would split `\u{95c}` (U+095C) into `\u{921}` (U+0921) and `\u{93c}` (U+093C). Write it without brackets, in a form of its own",
  }
}

test "a mark that stays apart from the letter before it is refused" {
  expect hindi("[\u{921}\u{93c}]") fails BadRule {
    line: 4,
    message: "in brackets, `\u{921}` (U+0921) and `\u{93c}` (U+093C) would be two letters. If they're one, write it without brackets, in a form of its own. Otherwise list the mark before any letter",
  }
}

test "without brackets, a letter may be several characters" {
  speller = hindi(each("\u{95c}", "\u{921}\u{93c}"))
  expect speller.accepts("खंडें") and not speller.accepts("खंडों")
}

test "a letter and the accents that NFC joins to it are one letter" {
  speller =
    compiled("class n p / stems n ba bä bo / suffix s n -> p / form add s after [aa\u{308}]")
  expect speller.accepts("bas") and speller.accepts("bäs") and speller.check("bos") is :unknown(_)
}

// Returns how the message about a form begins.
fn refusal(form: Str) -> Text {
  _ = compiled("class n / link l n + n -> n / form {form}") catch e { return e.message.cut('`').0 }
  "none"
}

test refusal {
  // A nukta doesn't keep these two Telugu marks apart.
  "after [\u{c46}\u{c3c}\u{c56}]"                  => "in brackets, NFC would join "
  "after [\u{bbe}\u{bc7}\u{bbe}\u{bc7}\u{bcb}]"    => "in brackets, NFC would join "
  "after [\u{344}]"                                => "in brackets, NFC would split "
  "after [a] before [b][é\u{323}]"                 => "in brackets, "
  "after [u\u{344}e\u{302}\u{323}\u{b92}\u{bd7}]"  => "none"
  "after [\u{301}\u{323}\u{340}\u{212b}]"          => "none"
  "after q[\u{308}]\u{95c}"                        => "none"
  "add [\u{95c}] drop [\u{95c}] # after [\u{95c}]" => "none"
}

test "long brackets are quick to read" {
  expect refusal("after [{each("a\u{308}", "\u{301}\u{323}").repeat(100_000)}]") == "none"
}

type Kind = letter | mark | symbol | two_in_one

table Sign   | text: Str | kind: Kind {
  a          | "a"       | :letter
  a_umlaut   | "ä"       | :letter
  umlaut     | "\u{308}" | :mark
  tamil_ee   | "\u{bc7}" | :mark
  tamil_aa   | "\u{bbe}" | :mark
  tamil_oo   | "\u{bcb}" | :mark
  dda        | "\u{921}" | :letter
  nukta      | "\u{93c}" | :mark
  dotted_dda | "\u{95c}" | :two_in_one
  hyphen     | "-"       | :symbol
}

// Returns the letters that the academy listed, or none if the text can't show them.
fn meant_by(written: [Sign]) -> List<Sign>? {
  var letters = List<Sign>()
  for sign in written {
    if sign.kind is :two_in_one { return none }
    match (letters.last(), sign) {
      (some(:a), :umlaut) => letters[letters.size - 1] = :a_umlaut
      (some(:tamil_ee), :tamil_aa) => return none
      (some(previous), _) if previous.kind is :letter and sign.kind is :mark => return none
      else => letters.push(sign)
    }
  }

  letters
}

test "brackets match just the letters that were listed, or are refused if that's unclear" {
  run_as_written()
  written = each(all_lists(Sign.all.size, 3)).map(at => Sign.all[at])
  is_negated = each(false, true)
  brackets = "[{if is_negated { "^" } else { "" }}{written.map(sign => sign.text).join("")}]"
  letters = Sign.all.filter(sign => sign.kind is not :two_in_one)

  // The letter that's looked at is beside the link. No accent joins a q.
  (pattern, stem, word) = each(("after [q]*", "q*", "q*+q"), ("before *q", "*q", "q+*q"))
  stems = letters.map(sign => stem.replace("*", sign.text)).join(" ")
  form = "form add + {pattern.replace("*", brackets)}"
  speller = compiled("class n / stems n q {stems} / link l n + n -> n / {form}") catch e {
    expect e.line == 4 and meant_by(written) is none
    return
  }

  meant = try meant_by(written)
  for sign in letters {
    expect speller.accepts(word.replace("*", sign.text)) == (meant.has(sign) != is_negated)
  }
}
