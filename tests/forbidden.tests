// The forbidden list.

import /src/bad_rule { BadRule }
import ./support/helpers { compiled, velmish }

test "a forbidden word is rejected in every casing, though the rules build it" {
  word = each("ustor", "Ustor", "USTOR", "fisker", "morhus")
  expect velmish().check(word) is :forbidden(_) and not velmish().accepts(word)
}

test "only the listed word is forbidden" {
  expect velmish().accepts(each("stor", "morhusen", "stenmorhus"))
}

test "a forbidden word may be a stem, be listed first, or be built from a separate accent" {
  speller = compiled("""
    forbid mor lá
    class n
    stems n mor la
    suffix stressed n -> n
      form add \u{301}
    """)

  expect speller.check(each("mor", "lá", "la\u{301}", "LA\u{301}")) is :forbidden(_)
  expect speller.accepts("la")
}

const compounds = "class n\nstems n mor hus\nlink l n + n -> n\nform\n"

test "a stray character can't undo a forbid line" {
  expect compiled("{compounds}forbid morhus, husmor") fails BadRule {
    line: 5,
    message: "`morhus,` has a comma",
  }

  expect compiled("{compounds}forbid mor\u{ad}hus") fails BadRule {
    line: 5,
    message: "`mor\u{ad}hus` has the invisible character U+00AD",
  }
}

test "a comma doesn't become part of a stem" {
  expect compiled("class n\nstems n mor, hus") fails BadRule { line: 2, .. }
}

test "a forbidden word needn't be one that the rules build" {
  expect compiled("{compounds}forbid xyzzy # rude, and old").check("xyzzy") is :forbidden(_)
}
