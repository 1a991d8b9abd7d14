// Languages that have capitals of their own.

import /speller { Speller }

const turkish = "capital i İ\nclass n\nstems n iki ırmak\n"
const german = "capital ß SS\nclass n\nstems n straße daß\n"
const greek = "capital ό Ο Ό\nclass n\nstems n οδός όρος\n"

test "a language's own capital takes the place of Unicode's, and other letters keep theirs" {
  speller = Speller.compile(turkish)
  for word in ["İki", "İKİ", "Irmak", "IRMAK"] { expect speller.accepts(word) }
  for word in ["Iki", "IKI", "İKI", "İrmak"] { expect speller.check(word) is :unknown(_) }
}

test "a capital may be several letters" {
  speller = Speller.compile(german)
  expect speller.check("STRASSE") is :accepted(built)
    and built.pieces.map(piece => piece.text) == ["straße"]
    and built.spell() == "STRASSE"
  expect speller.check(each("STRAßE", "strasse", "Strasse", "STRASE", "DAS")) is :unknown(_)
}

test "a first capital may differ from the one among capitals" {
  speller = Speller.compile(greek)
  for word in ["ΟΔΟΣ", "ΟΡΟΣ", "Οδός", "Όρος"] { expect speller.accepts(word) }
  for word in ["ΟΔΌΣ", "Ορος"] { expect speller.check(word) is :unknown(_) }
}

test "a forbidden word is rejected in these capitals, even if another word has the same" {
  expect Speller.compile("{turkish}forbid iki").check(each("İki", "İKİ")) is :forbidden(_)

  speller = Speller.compile("{german}stems n strasse\nforbid straße")
  expect speller.check("STRASSE") is :forbidden(_) and speller.accepts("Strasse")
}

fn new_spelling(source: Str, word: Str) -> Text? {
  :outdated(older) = Speller.compile(source).check(word) else return none
  older.new_spelling
}

test "an older spelling and its new one are both in these capitals" {
  source = "{turkish}reform 1\n" + each("respell n iki ikki", "stems n ikki\nreplace iki ikki")
  expect new_spelling(source, "İki") == "İkki" and new_spelling(source, "İKİ") == "İKKİ"
  expect new_spelling(source, "IKI") is none
}

test "a replaced word comes back in these capitals" {
  source = "{turkish}reform 1\nreplace iki ırmak\nreform 2\nstems n iki"
  expect Speller.compile(source).accepts(each("iki", "İki", "İKİ"))
}

test "a spelling that the old word shares with the new one stays right" {
  source = "{german}reform 1996\nstems n dass\nreplace daß dass\n"
  expect new_spelling(source, "Daß") == "Dass" and Speller.compile(source).accepts("DASS")
  expect Speller.compile(source).accepts("STRASSE") and corrections(source, "STRASE") == "STRASSE"

  undone = "{source}reform 2006\nreplace dass daß"
  expect new_spelling(undone, "Dass") == "Daß" and Speller.compile(undone).accepts("DASS")

  expect new_spelling("{source}reform 2006\nstems n das\nreplace dass das", "DASS") == "DAS"
  expect new_spelling("{source}reform 2006\nrespell n dass das\nreplace DASS DAS", "DASS") == "DAS"
}

test "the two words may share a spelling that's in another casing for each" {
  source = "capital ß SS\nclass n\nstems n ß ss\nreform 1\nreplace ß ss"
  expect Speller.compile(source).accepts("SS") and new_spelling(source, "ß") == "ss"
}

// Returns whether a reform may replace either word with the other.
fn can_replace(first: Str, second: Str) -> Bool {
  (old_word, new_word) = each((first, second), (second, first))
  capitals = "capital i İ\ncapital ß SS\ncapital ό Ο Ό\ncapital Ό Ο Ό\n"
  source = "{capitals}class n\nreform 1\nstems n {new_word}\nreplace {old_word} {new_word}"
  _ = Speller.compile(source) catch e {
    expect e.message == "to change only a word's capitals, respell its stem"
    return false
  }

  true
}

test can_replace {
  "İki", "iki"     => false
  "İkİz", "ikiZ"   => false
  "Irmak", "ırmak" => false
  "DASS", "daß"    => false
  "Daß", "daß"     => false
  "daß", "daß"     => false
  "Όρος", "όρος"   => false
  "ΟΡΟΣ", "όρος"   => false
  "Iki", "iki"     => true
  "ılık", "ilik"   => true
  "dass", "daß"    => true
  "Dass", "daß"    => true
  "DAS", "daß"     => true
  "ορος", "όρος"   => true
  "Ορος", "Όρος"   => true
}

test "Unicode's capitals of a forbidden or replaced word are just a mistake" {
  source = greek + each("forbid οδός", "reform 1\nreplace οδός όρος")
  expect Speller.compile(source).check("ΟΔΌΣ") is :unknown(_)
}

test "an accent that a suffix adds doesn't get a forbidden word past its own capitals" {
  source = "capital é E\nclass n\nstems n éte\nsuffix acute n -> n\nform add \u{301}\n"
  word = each("ETE\u{301}", "Ete\u{301}")
  expect Speller.compile(source).accepts(word)
  expect Speller.compile("{source}forbid été").check(word) is :forbidden(_)
}

fn corrections(source: Str, word: Str) -> Text? {
  match Speller.compile(source).check(word) {
    :forbidden(found) | :unknown(found) => found.words.join(" ")
    else => none
  }
}

test "corrections are in the language's own capitals, and none is forbidden" {
  expect corrections(turkish, "Iki") == "İki" and corrections(turkish, "IKI") == "İKİ"
  expect corrections("{turkish}forbid iki", each("Iki", "IKI")) == ""
  expect corrections(greek, "ΟΔΌΣ") == "ΟΔΟΣ ΟΡΟΣ" and corrections(greek, "Ορος") == "Όρος Οδός"
}

test "edits are counted on a correction's letters as it's offered" {
  expect corrections(german, each("STRASE", "STRAE", "STRAßE", "XTRASSEX")) == "STRASSE"
  expect corrections(german, each("STRA", "XTRAE", "XTRASEX")) == ""
  expect corrections(german, each("strasse", "stra")) == "straße"
  expect corrections(german, "xtrasse") == ""
  expect corrections(greek, "ΧΧΟΣ") == "ΟΔΟΣ ΟΡΟΣ" and corrections(greek, "χχος") == "όρος"
}

test "a letter is no edit from its own capital, and is one from any other letter" {
  names = "{turkish}stems n İzmir Irak\n"
  expect corrections(names, "izmxx") == "İzmir" and corrections(names, "ırxx") == "Irak"
  expect corrections(names, each("ızmxx", "irxx")) == ""

  french = "capital é E\nclass n\nstems n été\n"
  expect corrections(french, "EXX") == "ETE" and corrections(french, "exx") == ""
}

test "similar letters, and capitals that are added, are the language's own" {
  expect corrections("{turkish}stems n aki\nsimilar i ı", "IKİ") == "İKİ AKİ"
  expect corrections("{turkish}stems n ırk Irak zrk", "Xrk") == "Irk Zrk Irak"
  expect corrections("{turkish}stems n ikz ikA", "İkx") == "İki İkz İkA"
}
