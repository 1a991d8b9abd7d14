// A word's three casings, with Unicode's capitals and with a language's own.

import ./support/helpers { compiled, corrections_of, explain, updated, velmish }

fn casing_of(word: Str) -> Text? {
  :accepted(built) = velmish().check(word) else return none
  built.casing.name
}

test casing_of {
  "ärlig"   => some("as_listed")
  "Ärlig"   => some("capitalized")
  "ÄRLIG"   => some("all_capitals")
  "Urosor"  => some("capitalized")
  "Velmias" => some("as_listed")
  "VELMIAS" => some("all_capitals")
  "I"       => some("capitalized")
  "äRLIG"   => none
  "StenHus" => none
}

test "a word in capitals is explained by its listed pieces" {
  expect explain(velmish(), "VELMIAS") == "Velmia:name s:genitive"
}

test "a capital may stand for letters of another size, or for several" {
  speller = compiled("class n\nstems n sık sil Sim")
  expect speller.check(each("SIK", "SIL", "SIM")) is :accepted(_)
  expect not speller.accepts(each("sik", "sim"))
}

const turkish = "capital i İ\nclass n\nstems n iki ırmak\n"
const german = "capital ß SS\nclass n\nstems n straße daß\n"
const greek = "capital ό Ο Ό\nclass n\nstems n οδός όρος\n"

test "a language's own capital takes the place of Unicode's, and other letters keep theirs" {
  speller = compiled(turkish)
  for word in ["İki", "İKİ", "Irmak", "IRMAK"] { expect speller.accepts(word) }
  for word in ["Iki", "IKI", "İKI", "İrmak"] { expect speller.check(word) is :unknown(_) }
}

test "a capital may be several letters" {
  speller = compiled(german)
  expect speller.check("STRASSE") is :accepted(built)
    and built.pieces.map(piece => piece.text) == ["straße"]
    and built.spell() == "STRASSE"
  expect speller.check(each("STRAßE", "strasse", "Strasse", "STRASE", "DAS")) is :unknown(_)
}

test "a first capital may differ from the one among capitals" {
  speller = compiled(greek)
  for word in ["ΟΔΟΣ", "ΟΡΟΣ", "Οδός", "Όρος"] { expect speller.accepts(word) }
  for word in ["ΟΔΌΣ", "Ορος"] { expect speller.check(word) is :unknown(_) }
}

test "a forbidden word is rejected in these capitals, even if another word has the same" {
  expect compiled("{turkish}forbid iki").check(each("İki", "İKİ")) is :forbidden(_)

  speller = compiled("{german}stems n strasse\nforbid straße")
  expect speller.check("STRASSE") is :forbidden(_) and speller.accepts("Strasse")
}

test "an older spelling and its new one are both in these capitals" {
  line = each("respell n iki ikki", "stems n ikki\nreplace iki ikki")
  speller = compiled("{turkish}reform 1\n{line}")
  expect updated(speller, "İki") == "İkki since 1" and updated(speller, "İKİ") == "İKKİ since 1"
  expect updated(speller, "IKI") is none
}

test "a replaced word comes back in these capitals" {
  source = "{turkish}reform 1\nreplace iki ırmak\nreform 2\nstems n iki"
  expect compiled(source).accepts(each("iki", "İki", "İKİ"))
}

test "a spelling that the old word shares with the new one stays right" {
  source = "{german}reform 1996\nstems n dass\nreplace daß dass\n"
  speller = compiled(source)
  expect updated(speller, "Daß") == "Dass since 1996" and speller.accepts("DASS")
  expect speller.accepts("STRASSE") and corrections_of(speller, "STRASE") == ["STRASSE"]

  undone = compiled("{source}reform 2006\nreplace dass daß")
  expect updated(undone, "Dass") == "Daß since 2006" and undone.accepts("DASS")

  expect updated(compiled("{source}reform 2006\nstems n das\nreplace dass das"), "DASS")
    == "DAS since 2006"
  expect updated(compiled("{source}reform 2006\nrespell n dass das\nreplace DASS DAS"), "DASS")
    == "DAS since 2006"
}

test "the two words may share a spelling that's in another casing for each" {
  source = "capital ß SS\nclass n\nstems n ß ss\nreform 1\nreplace ß ss"
  expect compiled(source).accepts("SS") and updated(compiled(source), "ß") == "ss since 1"
}

// Returns whether a reform may replace either word with the other.
fn can_replace(first: Str, second: Str) -> Bool {
  (old_word, new_word) = each((first, second), (second, first))
  capitals = "capital i İ\ncapital ß SS\ncapital ό Ο Ό\ncapital Ό Ο Ό\n"
  source = "{capitals}class n\nreform 1\nstems n {new_word}\nreplace {old_word} {new_word}"
  _ = compiled(source) catch e {
    expect e.message == "to change only a word's capitals, respell its stem"
    return false
  }

  true
}

test can_replace {
  "İki", "iki"     => false
  "İkİz", "ikiZ"   => false
  "Irmak", "ırmak" => false
  "DASS", "daß"    => false
  "Daß", "daß"     => false
  "daß", "daß"     => false
  "Όρος", "όρος"   => false
  "ΟΡΟΣ", "όρος"   => false
  "Iki", "iki"     => true
  "ılık", "ilik"   => true
  "dass", "daß"    => true
  "Dass", "daß"    => true
  "DAS", "daß"     => true
  "ορος", "όρος"   => true
  "Ορος", "Όρος"   => true
}

test "Unicode's capitals of a forbidden or replaced word are just a mistake" {
  source = greek + each("forbid οδός", "reform 1\nreplace οδός όρος")
  expect compiled(source).check("ΟΔΌΣ") is :unknown(_)
}

test "an accent that a suffix adds doesn't get a forbidden word past its own capitals" {
  source = "capital é E\nclass n\nstems n éte\nsuffix acute n -> n\nform add \u{301}\n"
  word = each("ETE\u{301}", "Ete\u{301}")
  expect compiled(source).accepts(word)
  expect compiled("{source}forbid été").check(word) is :forbidden(_)
}

test "corrections are in the language's own capitals, and none is forbidden" {
  expect corrections_of(compiled(turkish), "Iki") == ["İki"]
    and corrections_of(compiled(turkish), "IKI") == ["İKİ"]
  expect corrections_of(compiled("{turkish}forbid iki"), each("Iki", "IKI")) == []
  expect corrections_of(compiled(greek), "ΟΔΌΣ") == ["ΟΔΟΣ", "ΟΡΟΣ"]
    and corrections_of(compiled(greek), "Ορος") == ["Όρος", "Οδός"]
}

test "edits are counted on a correction's letters as it's offered" {
  expect corrections_of(compiled(german), each("STRASE", "STRAE", "STRAßE", "XTRASSEX"))
    == ["STRASSE"]
  expect corrections_of(compiled(german), each("STRA", "XTRAE", "XTRASEX")) == []
  expect corrections_of(compiled(german), each("strasse", "stra")) == ["straße"]
  expect corrections_of(compiled(german), "xtrasse") == []
  expect corrections_of(compiled(greek), "ΧΧΟΣ") == ["ΟΔΟΣ", "ΟΡΟΣ"]
    and corrections_of(compiled(greek), "χχος") == ["όρος"]
}

test "a letter is no edit from its own capital, and is one from any other letter" {
  names = compiled("{turkish}stems n İzmir Irak")
  expect corrections_of(names, "izmxx") == ["İzmir"] and corrections_of(names, "ırxx") == ["Irak"]
  expect corrections_of(names, each("ızmxx", "irxx")) == []

  french = compiled("capital é E\nclass n\nstems n été")
  expect corrections_of(french, "EXX") == ["ETE"] and corrections_of(french, "exx") == []
}

test "similar letters, and capitals that are added, are the language's own" {
  expect corrections_of(compiled("{turkish}stems n aki\nsimilar i ı"), "IKİ") == ["İKİ", "AKİ"]
  expect corrections_of(compiled("{turkish}stems n ırk Irak zrk"), "Xrk") == ["Irk", "Zrk", "Irak"]
  expect corrections_of(compiled("{turkish}stems n ikz ikA"), "İkx") == ["İki", "İkz", "İkA"]
}
