// Words that a reform replaces, and spellings that a later one brings back.

import /speller { Speller }

// A slash separates a rulebook's lines.
fn compiled(lines: Str) -> Speller { Speller.compile(lines.replace(" / ", "\n")) }

fn verdict(lines: Str, word: Str) -> Text {
  match compiled(lines).check(word) {
    :accepted(_) => "right"
    :outdated(older) => "{older.new_spelling} since {older.reform}"
    :unknown(found) => "try {found.words.first() else "nothing"}"
    else => "rejected"
  }
}

const cafe_replaced = "class n / stems n café kafe / reform 1 / replace café kafe"
const cafe_back = cafe_replaced + " / reform 2 / stems n café"

test "a word that came back is just a mistake if its accents are decomposed" {
  expect verdict(cafe_back, "café") == "right"
  expect verdict(cafe_back, "cafe\u{301}") == "try café"
  expect verdict(cafe_back, "CAFE\u{301}") == "try CAFÉ"
  expect verdict("{cafe_back} / reform 3 / respell n café kaffé", "cafe\u{301}") == "try kaffé"
}

test "a word that's replaced today is an older spelling if its accents are decomposed" {
  expect verdict(cafe_replaced, "cafe\u{301}") == "kafe since 1"
  expect verdict("{cafe_back} / reform 3 / replace café kafe", "cafe\u{301}") == "kafe since 3"
}

const acute = "class n / stems n cafe kafe / suffix acute n -> n / form add \u{301}"

test "a word that came back isn't sent to its replacement for an accent that a suffix once added" {
  lines =
    "{acute} / reform 1 / replace café kafe / irregular n cafe acute / reform 2 / stems n café"
  expect verdict(lines, "cafe\u{301}") == "try café"
}

test "a regular form with a separate accent comes back, in the language's own capitals too" {
  lines = each("", "capital é E / ")
    + "{acute} / irregular n cafe acute / reform 1 / replace café kafe"
    + " / reform 2 / regular n cafe acute"
  expect verdict(lines, each("cafe\u{301}", "CAFE\u{301}")) == "right"
  expect compiled(lines).check("café") is :unknown(_)
}
