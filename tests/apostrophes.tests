// The straight and the curly apostrophe, which count as one letter.

import /speller { Speller }
import /src/bad_rule { BadRule }
import ./support/helpers { compiled, corrections_of, updated }

const french = "class n done / stems n ami eau clef presqu'île / stems done aujourd’hui"
  + " / prefix the n -> done / form add l' before [ae]"

const plurals = "class n pl / stems n o’ kat / suffix plural n -> pl / form add s after '"
  + " / form add 's / irregular n kat plural kit’n"

// Gives each star in a text each kind of apostrophe in turn. It would take minutes to rerun all of
// those mixes with damaged input, so the tests that have many are run as written.
fn either(text: Str) -> Text {
  (before, after) = text.cut('*')
  rest = after else return text
  before + each("'", "’") + either(rest)
}

// Returns whether a word is accepted, with a construction that spells it exactly.
fn is_explained(speller: Speller, word: Str) -> Bool {
  speller.accepts(word) and speller.check(word) is :accepted(built) and built.spell() == word
}

test "a construction keeps a mix of apostrophes, in its pieces and its capitals" {
  lines =
    "capital ŉ ’N / class n / stems n ŉa'b / suffix s n -> n / form add 's after [^'] / forbid a’"
  expect is_explained(compiled(lines), "'NA’B'S")
}

test "a word may have either apostrophe, whichever the rulebook has" {
  run_as_written()
  word = either(each("l*ami", "L*ami", "L*AMI", "aujourd*hui", "presqu*île"))
  expect is_explained(compiled(french), word)
  expect compiled(french).check(either("l*clef")) is :unknown(_)
}

test "each apostrophe in a word may be of either kind" {
  run_as_written()
  speller = compiled(either("class n / stems n rock*n*roll / suffix s n -> n / form add *s"))
  expect is_explained(speller, either(each("rock*n*roll*s", "ROCK*N*ROLL")))
}

test "the two are one letter in forms, patterns and irregular forms" {
  run_as_written()
  expect is_explained(compiled(plurals), either(each("o*s", "kit*n")))
  expect compiled(plurals).check(either(each("o**s", "kat*s"))) is :unknown(_)

  speller = compiled(
    either(
      "class n / stems n *o* / prefix p n -> n / form add d drop * before [^*] / form add t drop * before [*]"
    )
  )
  expect is_explained(speller, either("to*")) and not speller.accepts(either("do*"))
}

test "the two are one letter on a capital line" {
  run_as_written()
  speller = compiled(either("capital ŉ *N / class n / stems n ŉaŉ"))
  expect is_explained(speller, either("*NA*N"))
  expect is_explained(compiled(either("capital * H / class n / stems n a*a")), "AHA")
  expect compiled("capital ' H / capital ’ K") fails BadRule { line: 2, .. }
}

test "a forbidden word is rejected with either apostrophe" {
  run_as_written()
  speller = compiled(either("{french} / forbid l*eau"))
  word = either(each("l*eau", "L*eau", "L*EAU"))
  expect speller.check(word) is :forbidden(_) and not speller.accepts(word)
}

test "a reform finds a stem or a word by either apostrophe" {
  replaced = either("class n / stems n a*b c / reform 1 / replace a*b c")
  expect compiled(replaced).check(either("a*b")) is :outdated(older) and older.new_spelling == "c"
  expect compiled(either("{replaced} / reform 2 / stems n a*b")).accepts(either("a*b"))

  regular = either("{plurals} / irregular n o* plural oo / reform 1 / regular n o* plural")
  expect compiled(regular).accepts(either("o*s")) and not compiled(regular).accepts("oo")
}

test "a word can't be replaced with itself in the other kind" {
  expect compiled("{french} / reform 1 / replace l'eau l’eau") fails BadRule { line: 7, .. }
}

test "names stay as they're written, on every kind of line" {
  speller = compiled(
    "class n' n’ / bound r' r’ / stems n’ a c / stems n' b"
      + " / prefix p' r' -> n' / form / prefix p’ r’ -> n’ / form"
      + " / link l' n' + n' -> n' / form / link l’ n’ + n’ -> n’ / form"
      + " / suffix s' n' -> n' / form add t / suffix s’ n’ -> n’ / form add s"
      + " / irregular n’ a s’ x / reform 1' / reform 1’"
      + " / regular n’ a s’ / respell n’ c d / revise s’ / form add z"
  )

  expect speller.check("adz") is :accepted(built)
    and built.pieces.map(piece => piece.name) == ["n’", "l’", "n’", "s’"]
    and built.word_class == "n’"
  expect speller.check("x") is :outdated(older)
    and (older.reform, older.new_spelling) == ("1’", "az")
  expect speller.accepts("bt") and not speller.accepts(each("at", "bz", "ab"))
  expect compiled("class n' / stems n’ a") fails BadRule {
    line: 2,
    message: "there's no class `n’`",
  }
}

test "a construction's pieces have the rulebook's first kind, and it lists the writer's" {
  expect compiled(plurals).check("kit'n") is :accepted(built)
    and built.pieces[1].text == "kit’n"
    and built.apostrophes == [:straight]
}

test "nothing else is taken for an apostrophe" {
  run_as_written()
  other = each("‘", "ʼ", "`", "´", "′", "＇")
  expect compiled(french).check("l{other}ami") is :unknown(_)

  speller = compiled(either("class n / stems n o* l{other}ami"))
  expect is_explained(speller, "l{other}ami") and not speller.accepts(either("l*ami"))
}

test "a correction has the kind that comes first in the writer's word" {
  (word, meant) = each(
    ("l’amii", "l’ami"),
    ("l’amiii", "l’ami"),
    ("l'amii", "l'ami"),
    ("L’EUA", "L’EAU"),
    ("aujourd'hu", "aujourd'hui"),
  )

  expect corrections_of(compiled(french), word) == [meant]

  two = either("class n / stems n a*b*c")
  expect corrections_of(compiled(two), "a’b'x") == ["a’b’c"]
    and corrections_of(compiled(two), "a'b’x") == ["a'b'c"]
  expect corrections_of(compiled("{french} / stems n eaux / forbid l'eau"), "l’eau")?.first()
    == "l’eaux"
}

test "if the word has none, it has the kind that comes first in the rulebook, comments aside" {
  straight = each("", "# l’académie / ", "class x # ’ / ") + french
  expect corrections_of(compiled(straight), "lami") == ["ami", "l'ami"]
  expect corrections_of(compiled(straight), "aujourdhui") == ["aujourd'hui"]
  expect corrections_of(compiled(straight), each("l‘ami", "lʼami"))?.first() == "l'ami"

  curly = each("", "# l'académie / ")
    + each(french.replace("presqu'île", "presqu’île"), "class x’ / {french}")
  expect corrections_of(compiled(curly), "lami") == ["ami", "l’ami"]
  expect corrections_of(compiled(curly), "aujourdhui") == ["aujourd’hui"]
}

test "no correction is offered twice" {
  expect corrections_of(compiled("class n / stems n a'b a’b"), each("a’bx", "a’x")) == ["a’b"]

  lines = "class n pl / stems n kat / suffix plural n -> pl / form add 's"
    + " / irregular n kat plural kit's kit’s"
  expect corrections_of(compiled(lines), "kat’s") == ["kit’s", "kat"]
}

test "corrections that tie are in the order of their code points as they're offered" {
  kinds = ["'", "’"]
  speller = compiled("class n / stems n o{each(kinds)}a{each(kinds)} o{each(kinds)}ab")
  expect corrections_of(speller, "o'ax") == ["o'a'", "o'ab"]
  expect corrections_of(speller, "o’ax") == ["o’ab", "o’a’"]
}

test "the correction of a regular form has the writer's kind" {
  expect corrections_of(compiled(plurals), "kat's")?.first() == "kit'n"
    and corrections_of(compiled(plurals), "kat’s")?.first() == "kit’n"
}

test "a new spelling has the writer's kind, or else the rulebook's" {
  lines = "{french} / reform 1990 / respell n eau au / respell done aujourd'hui aujourdhui"
  expect updated(compiled(lines), "l’eau") == "l’au since 1990"
  expect updated(compiled(lines), "L'eau") == "L'au since 1990"
  expect updated(compiled(lines), "aujourd’hui") == "aujourdhui since 1990"
  expect updated(compiled("{french} / reform 1 / replace lami l’ami"), "lami") == "l'ami since 1"
  expect updated(compiled("{plurals} / reform 1 / replace os o's"), "os") == "o’s since 1"
}
