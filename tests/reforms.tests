// Older spellings and their new ones. comebacks.tests has the words that a later reform brings
// back.

import /src/bad_rule { BadRule }
import ./support/helpers { compiled, updated, velmish }

test "a respelled stem is updated wherever it's used, in the writer's casing" {
  expect updated(velmish(), "photo") == "foto since 2011"
  expect updated(velmish(), "Urphotoer") == "Urfotoer since 2011"
  expect updated(velmish(), "STENPHOTON") == "STENFOTON since 2011"
  expect velmish().accepts("urfotoer") and not velmish().accepts("urphotoer")
}

test "a revised affix or link is updated" {
  expect updated(velmish(), "lamporne") == "lamporna since 1952"
  expect updated(velmish(), "fjällampa") == "fjälllampa since 2011"
}

test "an affix changes its form to suit a respelled stem" {
  expect updated(velmish(), "theen") == "tehen since 1952"
  expect updated(velmish(), "thee-eld") == "teheld since 1952"
}

test "a word is carried through every later reform" {
  expect updated(velmish(), "qvarnerne") == "kvernerna since 1952"
  expect updated(velmish(), "kvarnerna") == "kvernerna since 2011"
}

test "a mixture that was never right is a mistake" {
  expect velmish().check(each("qvarnerna", "fotoerne", "dataphoto", "phooto")) is :unknown(_)
}

test "an older spelling of a forbidden word is a mistake" {
  expect velmish().check("qvarnqvarn") is :unknown(_)
}

test "a reform may give one stem the spelling that it takes from another" {
  speller = compiled("class n\nstems n a b\nreform 1\nrespell n a b\nrespell n b c")
  expect speller.check("a") is :outdated(older) and older.new_spelling == "b"
  expect speller.accepts("b") and speller.accepts("c")
}

test "a replaced word is updated, whether or not the rules build it" {
  expect updated(velmish(), "paa") == "på since 1952"
  expect updated(velmish(), "Dalmor") == "Dalsmor since 2011"
  expect not velmish().accepts("dalmor") and velmish().accepts("dalmoren")
}

test "replacing and respelling follow on from each other" {
  speller = compiled("""
    class n
    stems n a c
    reform 1
    respell n a b
    reform 2
    replace b c
    reform 3
    respell n c d
    """)

  expect speller.check(each("a", "b", "c")) is :outdated(older) and older.new_spelling == "d"
}

test "a replacement has to be a word" {
  expect compiled("class n\nstems n a\nreform 1\nreplace a b") fails BadRule {
    line: 4,
    message: "`b` isn't a word after this reform",
  }
}

test "a word is updated even if an edition in between couldn't write it" {
  speller = compiled("""
    class n
    stems n a
    suffix plural n -> n
      form add s
    reform 1
    revise plural
      form add t after b
    reform 2
    respell n a b
    """)

  expect speller.check("as") is :outdated(older) and older.new_spelling == "bt"
}

// A respelled stem brings back only itself, and not the words that are built from it.
const with_plural = "class n\nsuffix plural n -> n\nform add s"

test "a word that's respelled into a replaced one gets the replacement as it's spelled today" {
  source = """
    {with_plural}
    stems n a c e
    reform 1
    replace bs c
    reform 2
    respell n a b
    respell n c d
    """

  speller = compiled(source + each("", "\nrespell n e c"))
  expect updated(speller, "as") == "d since 2" and updated(speller, "bs") == "d since 1"
}

test "a word is a mistake if its reforms lead in a circle" {
  source = "{with_plural}\nstems n b\nreform 1\nreplace as bs\nreform 2\nrespell n b a"
  expect compiled(source).check(each("as", "bs")) is :unknown(_)
}

test "meeting a line again with other capitals isn't a circle" {
  source = """
    {with_plural}
    stems n ab c
    reform 1
    replace bas abs
    reform 2
    replace Abs c
    respell n ab Ba
    """

  expect updated(compiled(source), "bas") == "C since 1"
}

test "a first capital doesn't turn a replacement into a name" {
  source = "class n\nstems n rosa Rosa\nreform 1\nreplace rhosa rosa\nreform 2\nrespell n rosa roza"
  expect updated(compiled(source), "Rhosa") == "Roza since 1"
}

test "a first capital doesn't get a word the replacement of a name" {
  source = """
    class n
    stems n rhosa blom Rosa Rosalie
    reform 1
    respell n rhosa rosa
    reform 2
    replace Rosa Rosalie
    replace rosa blom
    """

  expect updated(compiled(source), "Rhosa") == "Blom since 1"
    and updated(compiled(source), "Rosa") == "Rosalie since 2"
}

test "a word stays in capitals, even if it once had a single letter" {
  source = "class n\nstems n å\nreform 1\nreplace aa å\nreform 2\nrespell n å ao"
  expect updated(compiled(source), "AA") == "AO since 1"
    and updated(compiled(source), "Aa") == "Ao since 1"
}
