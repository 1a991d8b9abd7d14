// Words that a reform replaces, and spellings that a later one brings back.

import random
import /src/reform { Outdated }
import ./support/helpers { compiled, complaint, no_corrections, updated }
import ./support/language_model { Own, casings_of, pick }

fn verdict(lines: Str, word: Str) -> Text {
  match compiled(lines).check(word) {
    :accepted(_) => "right"
    :outdated(older) => "{older.new_spelling} since {older.reform}"
    :unknown(found) => "try {found.words.first() else "nothing"}"
    else => "rejected"
  }
}

test "a reform may undo a replacement" {
  speller = compiled("class n\nstems n a b\nreform 1\nreplace a b\nreform 2\nreplace b a")
  expect speller.accepts("a") and speller.accepts("A")
  expect speller.check("b") is :outdated(older)
    and older == Outdated { reform: "2", new_spelling: "a" }
}

test "respelling a stem brings back a replaced word" {
  source = "class p\nstems p på\nreform 1\nreplace paa på\nreform 2\nrespell p på paa"
  expect compiled(source).accepts(each("paa", "Paa", "PAA"))
  expect updated(compiled(source), "på") == "paa since 2"
}

const aa_replaced = "class n\nbound r\nstems n aa bb cc\nreform 1\nreplace aa bb\n"

test "listing a stem brings back a replaced word, unless it's forbidden" {
  source = "{aa_replaced}reform 2\nstems n aa"
  expect compiled(source).accepts(each("aa", "bb"))
  expect compiled("{source}\nforbid aa").check("aa") is :forbidden(_)
}

test "a bound stem brings nothing back, and nor does one in the same reform" {
  rest = each("reform 2\nstems r aa", "stems n aa", "respell n cc aa")
  expect updated(compiled(aa_replaced + rest), "aa") == "bb since 1"
}

test "a reform that gives a replaced word may replace it again, in either order" {
  gives = each("stems n aa", "respell n bb aa")
  lines = each("{gives}\nreplace aa cc", "replace aa cc\n{gives}")
  expect updated(compiled("{aa_replaced}reform 2\n{lines}"), "Aa") == "Cc since 1"
}

const cafe_replaced = "class n / stems n café kafe / reform 1 / replace café kafe"
const cafe_back = cafe_replaced + " / reform 2 / stems n café"

test "a word that came back is just a mistake if its accents are decomposed" {
  expect verdict(cafe_back, "café") == "right"
  expect verdict(cafe_back, "cafe\u{301}") == "try café"
  expect verdict(cafe_back, "CAFE\u{301}") == "try CAFÉ"
  expect verdict("{cafe_back} / reform 3 / respell n café kaffé", "cafe\u{301}") == "try kaffé"
}

test "a word that's replaced today is an older spelling if its accents are decomposed" {
  expect verdict(cafe_replaced, "cafe\u{301}") == "kafe since 1"
  expect verdict("{cafe_back} / reform 3 / replace café kafe", "cafe\u{301}") == "kafe since 3"
}

const acute = "class n / stems n cafe kafe / suffix acute n -> n / form add \u{301}"

test "a word that came back isn't sent to its replacement for an accent that a suffix once added" {
  lines =
    "{acute} / reform 1 / replace café kafe / irregular n cafe acute / reform 2 / stems n café"
  expect verdict(lines, "cafe\u{301}") == "try café"
}

test "a regular form with a separate accent comes back, in the language's own capitals too" {
  lines = each("", "capital é E / ")
    + "{acute} / irregular n cafe acute / reform 1 / replace café kafe"
    + " / reform 2 / regular n cafe acute"
  expect verdict(lines, each("cafe\u{301}", "CAFE\u{301}")) == "right"
  expect compiled(lines).check("café") is :unknown(_)
}

const paa_named =
  "class n name / stems n paa på / reform 1 / replace paa på" + " / reform 2 / stems name Paa"

const paa_gone = paa_named + " / reform 3 / respell name Paa Po"

test "a replaced word's capitals are only right while a name is spelled that way" {
  expect verdict(paa_named, each("Paa", "PAA")) == "right"
  expect verdict(paa_gone, "paa") == "på since 1"
  expect verdict(paa_gone, "Paa") == "Po since 3"
  expect verdict(paa_gone, "PAA") is "PO since 3" | "PÅ since 3"
  expect verdict("{paa_gone} / reform 4 / respell name Po Pu", "Paa") == "Pu since 3"
  expect verdict("{paa_gone} / reform 4 / stems {each("n paa", "name Paa")}", "PAA") == "right"
}

test "a name may come and go twice, and the word stays replaced by its own reform" {
  lines = "{paa_gone} / reform 4 / stems name Paa / reform 5 / respell name Paa Pi"
  expect verdict(lines, each("Po", "Pi")) == "right"
  expect verdict(lines, "Paa") == "Pi since 5" and verdict(lines, "paa") == "på since 1"
}

test "once the word itself has come back, its replacement never holds again" {
  lines = "{paa_gone} / reform 4 / stems n paa / reform 5 / respell n paa pe"
  (word, today) = each(("paa", "pe"), ("Paa", "Pe"), ("PAA", "PE"))
  expect verdict(lines, word) == "{today} since 5"
}

test "the same goes for a word that looks like it in the language's own capitals" {
  lines = "capital ß SS / class n / stems n maße mase / reform 1 / replace maße mase"
    + " / reform 2 / stems n masse"
  expect verdict(lines, "MASSE") == "right"
  expect verdict("{lines} / reform 3 / respell n masse mas", "MASSE") is "MAS since 3"
    | "MASE since 3"
}

test "a reform may still replace the name that has gone" {
  expect verdict("{paa_gone} / {each("", "reform 4 / ")}replace Paa På", "Paa") == "På since 3"
}

test "a word that's respelled into those capitals gets the replacement" {
  lines = "class n name / stems n bo på / suffix a n -> n / form add a / reform 1 / replace poa på"
    + " / reform 2 / stems name Poa / reform 3 / respell name Poa Pu / reform 4 / respell n bo po"
  expect verdict(lines, "Boa") == "På since 4" and verdict(lines, "Poa") == "Pu since 3"
}

test "if two replacements resume for one spelling, the later reform's wins" {
  lines = "class n name / stems n bO på pi / suffix a n -> n / form add a"
    + " / reform 1 / replace poa på / reform 2 / stems name Poa / reform 3 / replace Poa pi"
    + " / reform 4 / stems name POA / reform 5 / respell name POA Pu / respell name Poa Py"
    + " / reform 6 / respell n bO pO"
  expect verdict(lines, "BOA") == "PI since 6"
}

test "the name that has gone gets its own new spelling, even if its accents are decomposed" {
  expect verdict(paa_gone.replace("aa", "áa"), "Pa\u{301}a") == "Po since 3"
}

// With this capital, these words keep looking like each other.
const own: List<Own> = [Own { letter: "é", all: "BB", first: "Bb", counts_as: "é" }]
const spellings: List<Text> = ["aé", "Aé", "abb", "Abb", "ABB", "ab", "Ab", "ba"]

// The three words that an edition lists, those that its reform gives, and its `replace` line.
data Edition { words: List<Text>, given: List<Text> = [], replaces: (Text, Text)? = none }

// The first two words are stems. The third is a FORM, or the regular form ba.
const first_edition = "capital é BB Bb / class c0 c1 end / bound root / stems root b"
  + " / suffix s root -> end / form add a / stems c0 aé / stems c1 abb"

fn random_reforms(edit rng: random.Rng) -> (Text, List<Edition>) {
  var lines = Text(first_edition)
  var editions: List<Edition> = [Edition { words: ["aé", "abb", "ba"] }]
  for name in 1..=6 {
    var words = copy editions[name - 1].words
    (at, word) = (rng.below(3), pick(edit rng, spellings))
    lines.add(
      " / reform {name} / "
        + if at < 2 {
          "respell c{at} {words[at]} {word}"
        } else if word == "ba" and words[at] != "ba" {
          "regular root b s"
        } else {
          "irregular root b s {word}"
        }
    )

    words[at] = word
    var edition = Edition { words, given: [word] }

    // reader.tests says which `replace` lines are refused.
    (old_word, new_word) = (pick(edit rng, spellings + words + words), pick(edit rng, words))
    line = " / replace {old_word} {new_word}"
    if rng.below(2) == 0 and complaint(lines + line) == "none" {
      lines.add(line)
      edition.given.push(new_word)
      edition.replaces = (old_word, new_word)
    }

    editions.push(edition)
  }

  (lines, editions)
}

fn is_casing(text: Str, word: Str) -> Bool { casings_of(word, own).has(text) }

fn is_right(text: Str, editions: [Edition]) -> Bool {
  today = editions[editions.size - 1].words
  for at, edition in editions {
    (old_word, new_word) = edition.replaces else continue
    if not is_casing(text, old_word) or is_casing(text, new_word) { continue }

    given = editions[at + 1..].flat_map(later => later.given)
    is_another_word = given.any(word => today.has(word) and is_casing(text, word))
    if not given.has(old_word) and not is_another_word { return false }
  }

  today.any(word => is_casing(text, word))
}

test "a replaced spelling is only right if its word came back, or a later one has it today" (
  seed: u64,
) {
  var rng = random.new(seed)
  for _ in 0..5 {
    (lines, editions) = random_reforms(edit rng)
    speller = compiled(lines)
    for text in spellings.flat_map(word => casings_of(word, own)) {
      expect (speller.check(text, no_corrections) is :accepted(_)) == is_right(text, editions)
    }
  }
}
