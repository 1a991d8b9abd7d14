import ./tests/support/helpers { compiled, corrections_of, explain, updated, velmish }

test "a stem is a word, unless its class is bound" {
  speller = velmish()
  for word in ["mor", "sköl", "i", "Velmia"] { expect speller.accepts(word) }
  for word in ["", "mo", "morr", "skol", "velmia", "bryll"] { expect not speller.accepts(word) }
}

test "bytes that aren't UTF-8 are no word" {
  latin1: [u8; 4] = ['s', 'k', 0xf6, 'l']
  expect not velmish().accepts(latin1) and velmish().check(latin1) is :not_utf8
}

test "any text gets a verdict" (word: Text) { expect velmish().check(word) is not :not_utf8 }

test "an empty rulebook accepts nothing" { expect not Speller.compile("").accepts(each("", "a")) }

test "a suffix takes the first form that fits" {
  expect explain(velmish(), "lampor") == "lampa:noun -a+or:plural"
  expect explain(velmish(), "huser") == "hus:noun er:plural"
  expect explain(velmish(), "talte") == "tale:verb -e+te:past"
  expect explain(velmish(), "lesede") == "lese:verb de:past"
  expect explain(velmish(), "les") == "lese:verb -e+:command"
  expect explain(velmish(), each("lampaer", "husor", "talede", "leste", "lamp", "husn")) is none
}

test "suffixes stack by their classes" {
  expect explain(velmish(), "lesareerna") == "lese:verb -e+are:agent er:plural na:definite-plural"
  expect explain(velmish(), "bryllupen") == "bryll:root up:event en:definite"
  expect explain(velmish(), each("husna", "huserer", "hushet", "er")) is none
  expect velmish().check("mildhet") is :accepted(built) and built.word_class == "noun"
}

test "the construction with the fewest pieces is reported" {
  expect explain(velmish(), "tal") == "tal:noun"
}

test "suffixes with no letters may form a cycle" {
  speller = Speller.compile("""
    class noun verb
    stems noun mor
    suffix verbed noun -> verb
      form
    suffix nouned verb -> noun
      form
    """)

  expect speller.accepts("mor") and not speller.accepts("more")
}

test "a prefix takes the first form that fits" {
  expect explain(velmish(), "umild") == "u:negative mild:adjective"
  expect explain(velmish(), "unärlig") == "un:negative ärlig:adjective"
  expect explain(velmish(), "urosor") == "-r+ur:ancient rosa:noun -a+or:plural"
  expect explain(velmish(), each("unmild", "uärlig", "urrosa", "osa", "uhus", "om")) is none
}

test "prefixes stack, and apply before suffixes" {
  expect explain(velmish(), "omomleser") == "om:again om:again lese:verb r:present"
  expect explain(velmish(), "uklarheten") == "u:negative klar:adjective het:quality en:definite"
  expect explain(velmish(), "urlesare") is none
}

test "a bound class ties a prefix to a suffix" {
  expect explain(velmish(), "geomleset")
    == "ge:participle-start om:again lese:verb t:participle-end"
  expect explain(velmish(), each("gelese", "leset", "omgeleset")) is none
}

test "a link takes the first form that fits both its neighbors" {
  expect explain(velmish(), "stenhus") == "sten:noun :noun-noun hus:noun"
  expect explain(velmish(), "rosedal") == "rosa:noun -a+e:noun-noun dal:noun"
  expect explain(velmish(), "vindsfisk") == "vind:noun s:noun-noun fisk:noun"
  expect explain(velmish(), "lesare-eld") == "lese:verb -e+are:agent -:noun-noun eld:noun"
  expect explain(
    velmish(),
    each("stenshus", "rosadal", "vindfisk", "lesareeld", "lesare-hus", "vinds"),
  ) is none
}

test "a compound takes affixes and more stems" {
  expect explain(velmish(), "storurstenhuserna")
    == "stor:adjective :adjective-noun ur:ancient sten:noun :noun-noun hus:noun er:plural na:definite-plural"
  expect explain(velmish(), each("husstor", "husersten", "Velmiahus", "stenoch")) is none
}

test "the sample language has irregular words" {
  expect explain(velmish(), "gesjungen")
    == "ge:participle-start *sjunge:verb *sjungen:participle-end"
  expect velmish().accepts(each("urgässen", "ögonna", "mjölken"))
  expect explain(velmish(), each("gåser", "mjölker", "gesjunget", "sjungen")) is none
  expect updated(velmish(), "ögorne") == "ögonna since 1952"
    and corrections_of(velmish(), "gåser", 1) == ["gäss"]
}

test "the construction with the fewest stems is reported" {
  expect explain(velmish(), "husboken") == "husbok:noun en:definite"
}

test "a word that splits in very many ways is quick to check" {
  speller = Speller.compile("class n\nstems n a aa aaa\nlink joint n + n -> n\nform")
  word = "a".repeat(3000)
  expect speller.check(word) is :accepted(built) and built.pieces.size == 1999
  expect not speller.accepts(word + "b")
}

// A set of this many drops hashes what it's asked for.
fn many_drops(role: Str) -> Text {
  "{role} {role} n -> n\n" + List.filled_by(20, number => "form drop {number}\n").join("")
}

test "a very long stem is quick to compile" {
  stem = "z".repeat(1_000_000)
  expect Speller.compile("class n\n{many_drops("suffix")}stems n {stem}").accepts(stem)
}

test "a very long word is quick to compile, in any kind of line" {
  line = each(
    "class *",
    "stems n *",
    "prefix * n -> n\nform add * drop * before *",
    "suffix * n -> n\nform add * drop * after *",
    "link * n + n -> n\nform add * drop * after * before *",
    "stems n *\nirregular n * suffix * *\nreform 1\nregular n * suffix",
    "forbid *",
    "reform *\nrespell n a *",
    "reform 1\nreplace * a",
  )

  start = each("", "capital z ZZ\n")
    + "class n\nstems n a b\n{many_drops("prefix")}{many_drops("suffix")}"
  expect Speller.compile(start + line.replace("*", "z".repeat(500_000))).accepts("b")
}

fn casing_of(word: Str) -> Text? {
  :accepted(built) = velmish().check(word) else return none
  built.casing.name
}

test casing_of {
  "ärlig"   => some("as_listed")
  "Ärlig"   => some("capitalized")
  "ÄRLIG"   => some("all_capitals")
  "Urosor"  => some("capitalized")
  "Velmias" => some("as_listed")
  "VELMIAS" => some("all_capitals")
  "I"       => some("capitalized")
  "äRLIG"   => none
  "StenHus" => none
}

test "a word in capitals is explained by its listed pieces" {
  expect explain(velmish(), "VELMIAS") == "Velmia:name s:genitive"
}

test "a capital may stand for letters of another size, or for several" {
  speller = Speller.compile("class n\nstems n sık sil Sim")
  expect speller.check(each("SIK", "SIL", "SIM")) is :accepted(_)
  expect not speller.accepts(each("sik", "sim"))
}

test "a forbidden word is rejected in every casing, though the rules build it" {
  word = each("ustor", "Ustor", "USTOR", "fisker", "morhus")
  expect velmish().check(word) is :forbidden(_) and not velmish().accepts(word)
}

test "only the listed word is forbidden" {
  expect velmish().accepts(each("stor", "morhusen", "stenmorhus"))
}

test "a forbidden word may be a stem, be listed first, or be built from a separate accent" {
  speller = Speller.compile("""
    forbid mor lá
    class n
    stems n mor la
    suffix stressed n -> n
      form add \u{301}
    """)

  expect speller.check(each("mor", "lá", "la\u{301}", "LA\u{301}")) is :forbidden(_)
  expect speller.accepts("la")
}

const compounds = "class n\nstems n mor hus\nlink l n + n -> n\nform\n"

test "a stray character can't undo a forbid line" {
  expect Speller.compile("{compounds}forbid morhus, husmor") fails BadRule {
    line: 5,
    message: "`morhus,` has a comma",
  }

  expect Speller.compile("{compounds}forbid mor\u{ad}hus") fails BadRule {
    line: 5,
    message: "`mor\u{ad}hus` has the invisible character U+00AD",
  }
}

test "a comma doesn't become part of a stem" {
  expect Speller.compile("class n\nstems n mor, hus") fails BadRule { line: 2, .. }
}

test "a forbidden word needn't be one that the rules build" {
  expect Speller.compile("{compounds}forbid xyzzy # rude, and old").check("xyzzy") is :forbidden(_)
}

// There's no one letter for a capital ǰ.
const accents = """
  class n
  stems n j la lo
  suffix acute n -> n
    form add \u{301}
  suffix caron n -> n
    form add \u{30c}
  link joint n + n -> n
    form
  """

test "a forbidden word with a separate accent is rejected in capitals too" {
  speller = Speller.compile("{accents}\nforbid \u{1f0}la")
  expect speller.check(each("j\u{30c}la", "J\u{30c}la", "J\u{30c}LA")) is :forbidden(_)
}

test "a replaced word is outdated, even if it's built from a separate accent" {
  source = "{accents}\nreform 1\nreplace lá lo"
  expect updated(compiled(source), "la\u{301}") == "lo since 1"
    and updated(compiled(source), "LA\u{301}") == "LO since 1"
}

test "a respelled stem is updated wherever it's used, in the writer's casing" {
  expect updated(velmish(), "photo") == "foto since 2011"
  expect updated(velmish(), "Urphotoer") == "Urfotoer since 2011"
  expect updated(velmish(), "STENPHOTON") == "STENFOTON since 2011"
  expect velmish().accepts("urfotoer") and not velmish().accepts("urphotoer")
}

test "a revised affix or link is updated" {
  expect updated(velmish(), "lamporne") == "lamporna since 1952"
  expect updated(velmish(), "fjällampa") == "fjälllampa since 2011"
}

test "an affix changes its form to suit a respelled stem" {
  expect updated(velmish(), "theen") == "tehen since 1952"
  expect updated(velmish(), "thee-eld") == "teheld since 1952"
}

test "a word is carried through every later reform" {
  expect updated(velmish(), "qvarnerne") == "kvernerna since 1952"
  expect updated(velmish(), "kvarnerna") == "kvernerna since 2011"
}

test "a mixture that was never right is a mistake" {
  expect velmish().check(each("qvarnerna", "fotoerne", "dataphoto", "phooto")) is :unknown(_)
}

test "an older spelling of a forbidden word is a mistake" {
  expect velmish().check("qvarnqvarn") is :unknown(_)
}

test "a reform may give one stem the spelling that it takes from another" {
  speller = Speller.compile("class n\nstems n a b\nreform 1\nrespell n a b\nrespell n b c")
  expect speller.check("a") is :outdated(older) and older.new_spelling == "b"
  expect speller.accepts("b") and speller.accepts("c")
}

test "a replaced word is updated, whether or not the rules build it" {
  expect updated(velmish(), "paa") == "på since 1952"
  expect updated(velmish(), "Dalmor") == "Dalsmor since 2011"
  expect not velmish().accepts("dalmor") and velmish().accepts("dalmoren")
}

test "replacing and respelling follow on from each other" {
  speller = Speller.compile("""
    class n
    stems n a c
    reform 1
    respell n a b
    reform 2
    replace b c
    reform 3
    respell n c d
    """)

  expect speller.check(each("a", "b", "c")) is :outdated(older) and older.new_spelling == "d"
}

test "a reform may undo a replacement" {
  speller = Speller.compile("class n\nstems n a b\nreform 1\nreplace a b\nreform 2\nreplace b a")
  expect speller.accepts("a") and speller.accepts("A")
  expect speller.check("b") is :outdated(older)
    and older == Outdated { reform: "2", new_spelling: "a" }
}

test "respelling a stem brings back a replaced word" {
  source = "class p\nstems p på\nreform 1\nreplace paa på\nreform 2\nrespell p på paa"
  expect Speller.compile(source).accepts(each("paa", "Paa", "PAA"))
  expect updated(compiled(source), "på") == "paa since 2"
}

const aa_replaced = "class n\nbound r\nstems n aa bb cc\nreform 1\nreplace aa bb\n"

test "listing a stem brings back a replaced word, unless it's forbidden" {
  source = "{aa_replaced}reform 2\nstems n aa"
  expect Speller.compile(source).accepts(each("aa", "bb"))
  expect Speller.compile("{source}\nforbid aa").check("aa") is :forbidden(_)
}

test "a bound stem brings nothing back, and nor does one in the same reform" {
  rest = each("reform 2\nstems r aa", "stems n aa", "respell n cc aa")
  expect updated(compiled(aa_replaced + rest), "aa") == "bb since 1"
}

test "a reform that gives a replaced word may replace it again, in either order" {
  gives = each("stems n aa", "respell n bb aa")
  lines = each("{gives}\nreplace aa cc", "replace aa cc\n{gives}")
  expect updated(compiled("{aa_replaced}reform 2\n{lines}"), "Aa") == "Cc since 1"
}

test "a replacement has to be a word" {
  expect Speller.compile("class n\nstems n a\nreform 1\nreplace a b") fails BadRule {
    line: 4,
    message: "`b` isn't a word after this reform",
  }
}

test "a word is updated even if an edition in between couldn't write it" {
  speller = Speller.compile("""
    class n
    stems n a
    suffix plural n -> n
      form add s
    reform 1
    revise plural
      form add t after b
    reform 2
    respell n a b
    """)

  expect speller.check("as") is :outdated(older) and older.new_spelling == "bt"
}

// A respelled stem brings back only itself, and not the words that are built from it.
const with_plural = "class n\nsuffix plural n -> n\nform add s"

test "a word that's respelled into a replaced one gets the replacement as it's spelled today" {
  source = """
    {with_plural}
    stems n a c e
    reform 1
    replace bs c
    reform 2
    respell n a b
    respell n c d
    """

  speller = compiled(source + each("", "\nrespell n e c"))
  expect updated(speller, "as") == "d since 2" and updated(speller, "bs") == "d since 1"
}

test "a word is a mistake if its reforms lead in a circle" {
  source = "{with_plural}\nstems n b\nreform 1\nreplace as bs\nreform 2\nrespell n b a"
  expect Speller.compile(source).check(each("as", "bs")) is :unknown(_)
}

test "meeting a line again with other capitals isn't a circle" {
  source = """
    {with_plural}
    stems n ab c
    reform 1
    replace bas abs
    reform 2
    replace Abs c
    respell n ab Ba
    """

  expect updated(compiled(source), "bas") == "C since 1"
}

test "a first capital doesn't turn a replacement into a name" {
  source = "class n\nstems n rosa Rosa\nreform 1\nreplace rhosa rosa\nreform 2\nrespell n rosa roza"
  expect updated(compiled(source), "Rhosa") == "Roza since 1"
}

test "a first capital doesn't get a word the replacement of a name" {
  source = """
    class n
    stems n rhosa blom Rosa Rosalie
    reform 1
    respell n rhosa rosa
    reform 2
    replace Rosa Rosalie
    replace rosa blom
    """

  expect updated(compiled(source), "Rhosa") == "Blom since 1"
    and updated(compiled(source), "Rosa") == "Rosalie since 2"
}

test "a word stays in capitals, even if it once had a single letter" {
  source = "class n\nstems n å\nreform 1\nreplace aa å\nreform 2\nrespell n å ao"
  expect updated(compiled(source), "AA") == "AO since 1"
    and updated(compiled(source), "Aa") == "Ao since 1"
}

test "corrections have affixes and links of their own" {
  expect corrections_of(velmish(), "lampro", 3) == ["lampor", "lampa", "lampan"]
  expect corrections_of(velmish(), "vindfisk", 1) == ["vindsfisk"]
  expect corrections_of(velmish(), "umlesre", 1) == ["omleser"]
  expect corrections_of(velmish(), "xxxxxxxx", 3) == []
}

test "fewer edits rank first, then fewer stems, then likely slips" {
  expect corrections_of(velmish(), "skol", 3) == ["sköl", "stor"]
  expect corrections_of(velmish(), "fiskr", 3) == ["fisk", "fisken", "fiskmor"]
  expect corrections_of(velmish(), "dalmo", 4) == ["dal", "dalen", "daler", "dalsmor"]
  expect corrections_of(velmish(), "nat", 2) == ["natt", "kat"]
  expect corrections_of(velmish(), "tad", 1) == ["tal"]
  expect corrections_of(velmish(), "lant", 1) == ["land"]
}

test "corrections keep the writer's capitals, and add those that are missing" {
  expect corrections_of(velmish(), "Skol", 1) == ["Sköl"]
    and corrections_of(velmish(), "SKOL", 1) == ["SKÖL"]
  expect corrections_of(velmish(), "velmia", 1) == ["Velmia"]
    and corrections_of(velmish(), "sKÖL", 1) == ["sköl"]

  speller = Speller.compile("class n\nstems n Rosa rosa")
  expect speller.check("rosx") is :unknown(found) and found.words == ["rosa", "Rosa"]
  expect speller.check("ROSX") is :unknown(found) and found.words == ["ROSA"]
}

test "a word with a separate accent is corrected to the composed one" {
  expect corrections_of(velmish(), "sko\u{308}l", 1) == ["sköl"]
}

test "a word that's built from separate accents is offered as a correction" {
  expect Speller.compile(accents).check("la\u{301}lo\u{301}x") is :unknown(found)
    and found.words.has("la\u{301}lo\u{301}")
}

test "a forbidden word gets corrections, and none is forbidden, replaced or outdated" {
  expect corrections_of(velmish(), "ustor", 1) == ["stor"]
  expect corrections_of(velmish(), "ustorr", 1) == ["stor"]
    and corrections_of(velmish(), "Fiskerr", 2) == ["Fisken", "Fiskerna"]
  expect corrections_of(velmish(), "dalmorr", 1) == ["dalmorer"]
  expect corrections_of(velmish(), "phto", 3) == ["foto"]
}

test "a search that runs out of steps says so" {
  speller = velmish()
  expect speller.check("skol") is :unknown(found) and not found.is_cut_short
  expect speller.check("skol", Limits { max_corrections: 8, max_steps: 0 }) is :unknown(found)
    and found == Corrections { words: [], is_cut_short: true }
  expect speller.check("skol", Limits { max_corrections: 0, max_steps: 0 }) is :unknown(found)
    and found == Corrections { words: [], is_cut_short: false }
}

// A tilde stands for a soft hyphen.
fn hyphenated(word: Str, limits: Limits = default_limits) -> Corrections? {
  :unknown(found) = velmish().check(word.replace("~", "\u{ad}"), limits) else return none
  found
}

test "a hyphenated word's only correction is the word, or else today's spelling of it" {
  (word, meant) = each(
    ("ro~se~da~ler", "rosedaler"),
    ("Ro~se~da~ler", "Rosedaler"),
    ("tal~land", "talland"),
    ("qvar~nen", "kvernen"),
    ("~i’~~morgon~", "i’morgon"),
  )

  limits = Limits { max_corrections: each(1, 8), max_steps: each(0, default_limits.max_steps) }
  expect hyphenated(word, limits) == Corrections { words: [meant], is_cut_short: false }
  expect hyphenated(word, Limits { ..limits, max_corrections: 0 })
    == Corrections { words: [], is_cut_short: false }
}

test "any other hyphenated word gets the corrections that it would without its soft hyphens" {
  limits = Limits { ..default_limits, max_corrections: 3 }
  expect hyphenated("vind~fisk", limits)?.words == ["vindsfisk", "mildfisk", "sinefisk"]
  expect hyphenated("us~tor", limits)?.words == ["stor", "dator", "unustor"]
  expect hyphenated("Hus~mu~ser~na", limits)?.words == ["Husmössen", "Hushuserna", "Husljuserna"]
  expect hyphenated("~~~", limits) is some(found)
    and found.words == corrections_of(velmish(), "", 3)
}
