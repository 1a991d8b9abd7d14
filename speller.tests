const velmish_rules: [u8] = embed "sample/velmish.rules"

fn velmish() -> Speller { Speller.compile(velmish_rules) }

test "a stem is a word, unless its class is bound" {
  speller = velmish()
  for word in ["mor", "sköl", "i", "Velmia"] { expect speller.accepts(word) }
  for word in ["", "mo", "morr", "skol", "velmia", "bryll"] { expect not speller.accepts(word) }
}

test "bytes that aren't UTF-8 are no word" {
  latin1: [u8; 4] = ['s', 'k', 0xf6, 'l']
  expect not velmish().accepts(latin1) and velmish().check(latin1) is :not_utf8
}

test "any text gets a verdict" (word: Text) { expect velmish().check(word) is not :not_utf8 }

test "an empty rulebook accepts nothing" { expect not Speller.compile("").accepts(each("", "a")) }

// Writes a construction as in "lampa:noun -a+or:plural".
fn shown(built: Construction) -> Text {
  built.pieces
    .map(piece => {
      dropped = if piece.drops.is_empty() { "" } else { "-{piece.drops}+" }
      "{dropped}{piece.text}:{piece.name}"
    })
    .join(" ")
}

fn explain(word: Str) -> Text? {
  :accepted(built) = velmish().check(word) else return none
  shown(built)
}

test "a suffix takes the first form that fits" {
  expect explain("lampor") == "lampa:noun -a+or:plural"
  expect explain("huser") == "hus:noun er:plural"
  expect explain("talte") == "tale:verb -e+te:past"
  expect explain("lesede") == "lese:verb de:past"
  expect explain("les") == "lese:verb -e+:command"
  expect explain(each("lampaer", "husor", "talede", "leste", "lamp", "husn")) is none
}

test "suffixes stack by their classes" {
  expect explain("lesareerna") == "lese:verb -e+are:agent er:plural na:definite-plural"
  expect explain("bryllupen") == "bryll:root up:event en:definite"
  expect explain(each("husna", "huserer", "hushet", "er")) is none
  expect velmish().check("mildhet") is :accepted(built) and built.word_class == "noun"
}

test "the construction with the fewest pieces is reported" { expect explain("tal") == "tal:noun" }

test "suffixes with no letters may form a cycle" {
  speller = Speller.compile("""
    class noun verb
    stems noun mor
    suffix verbed noun -> verb
      form
    suffix nouned verb -> noun
      form
    """)

  expect speller.accepts("mor") and not speller.accepts("more")
}

test "a prefix takes the first form that fits" {
  expect explain("umild") == "u:negative mild:adjective"
  expect explain("unärlig") == "un:negative ärlig:adjective"
  expect explain("urosor") == "-r+ur:ancient rosa:noun -a+or:plural"
  expect explain(each("unmild", "uärlig", "urrosa", "osa", "uhus", "om")) is none
}

test "prefixes stack, and apply before suffixes" {
  expect explain("omomleser") == "om:again om:again lese:verb r:present"
  expect explain("uklarheten") == "u:negative klar:adjective het:quality en:definite"
  expect explain("urlesare") is none
}

test "a bound class ties a prefix to a suffix" {
  expect explain("geomleset") == "ge:participle-start om:again lese:verb t:participle-end"
  expect explain(each("gelese", "leset", "omgeleset")) is none
}

test "a link takes the first form that fits both its neighbors" {
  expect explain("stenhus") == "sten:noun :noun-noun hus:noun"
  expect explain("rosedal") == "rosa:noun -a+e:noun-noun dal:noun"
  expect explain("vindsfisk") == "vind:noun s:noun-noun fisk:noun"
  expect explain("lesare-eld") == "lese:verb -e+are:agent -:noun-noun eld:noun"
  expect explain(each("stenshus", "rosadal", "vindfisk", "lesareeld", "lesare-hus", "vinds"))
    is none
}

test "a compound takes affixes and more stems" {
  expect explain("storurstenhuserna")
    == "stor:adjective :adjective-noun ur:ancient sten:noun :noun-noun hus:noun er:plural na:definite-plural"
  expect explain(each("husstor", "husersten", "Velmiahus", "stenoch")) is none
}

test "the sample language has irregular words" {
  expect explain("gesjungen") == "ge:participle-start sjunge:verb sjungen:participle-end"
  expect velmish().accepts(each("urgässen", "ögonna", "mjölken"))
  expect explain(each("gåser", "mjölker", "gesjunget", "sjungen")) is none
  expect updated("ögorne") == "ögonna since 1952" and corrections("gåser", 1) == "gäss"
}

test "the construction with the fewest stems is reported" {
  expect explain("husboken") == "husbok:noun en:definite"
}

test "a word that splits in very many ways is quick to check" {
  speller = Speller.compile("class n\nstems n a aa aaa\nlink joint n + n -> n\nform")
  word = "a".repeat(3000)
  expect speller.check(word) is :accepted(built) and built.pieces.size == 1999
  expect not speller.accepts(word + "b")
}

// A set of this many drops hashes what it's asked for.
fn many_drops(role: Str) -> Text {
  "{role} {role} n -> n\n" + List.filled_by(20, number => "form drop {number}\n").join("")
}

test "a very long stem is quick to compile" {
  stem = "z".repeat(1_000_000)
  expect Speller.compile("class n\n{many_drops("suffix")}stems n {stem}").accepts(stem)
}

test "a very long word is quick to compile, in any kind of line" {
  line = each(
    "class *",
    "stems n *",
    "prefix * n -> n\nform add * drop * before *",
    "suffix * n -> n\nform add * drop * after *",
    "link * n + n -> n\nform add * drop * after * before *",
    "stems n *\nirregular n * suffix * *\nreform 1\nregular n * suffix",
    "forbid *",
    "reform *\nrespell n a *",
    "reform 1\nreplace * a",
  )

  start = each("", "capital z ZZ\n")
    + "class n\nstems n a b\n{many_drops("prefix")}{many_drops("suffix")}"
  expect Speller.compile(start + line.replace("*", "z".repeat(500_000))).accepts("b")
}

fn casing_of(word: Str) -> Text? {
  :accepted(built) = velmish().check(word) else return none
  built.casing.name
}

test casing_of {
  "ärlig"   => some("as_listed")
  "Ärlig"   => some("capitalized")
  "ÄRLIG"   => some("all_capitals")
  "Urosor"  => some("capitalized")
  "Velmias" => some("as_listed")
  "VELMIAS" => some("all_capitals")
  "I"       => some("capitalized")
  "äRLIG"   => none
  "StenHus" => none
}

test "a word in capitals is explained by its listed pieces" {
  expect explain("VELMIAS") == "Velmia:name s:genitive"
}

test "a capital may stand for letters of another size, or for several" {
  speller = Speller.compile("class n\nstems n sık sil Sim")
  expect speller.check(each("SIK", "SIL", "SIM")) is :accepted(_)
  expect not speller.accepts(each("sik", "sim"))
}

test "a forbidden word is rejected in every casing, though the rules build it" {
  word = each("ustor", "Ustor", "USTOR", "fisker", "morhus")
  expect velmish().check(word) is :forbidden(_) and not velmish().accepts(word)
}

test "only the listed word is forbidden" {
  expect velmish().accepts(each("stor", "morhusen", "stenmorhus"))
}

test "a forbidden word may be a stem, be listed first, or be built from a separate accent" {
  speller = Speller.compile("""
    forbid mor lá
    class n
    stems n mor la
    suffix stressed n -> n
      form add \u{301}
    """)

  expect speller.check(each("mor", "lá", "la\u{301}", "LA\u{301}")) is :forbidden(_)
  expect speller.accepts("la")
}

const compounds = "class n\nstems n mor hus\nlink l n + n -> n\nform\n"

test "a stray character can't undo a forbid line" {
  expect Speller.compile("{compounds}forbid morhus, husmor") fails BadRule {
    line: 5,
    message: "`morhus,` has a comma",
  }

  expect Speller.compile("{compounds}forbid mor\u{ad}hus") fails BadRule {
    line: 5,
    message: "`mor\u{ad}hus` has the invisible character U+00AD",
  }
}

test "a comma doesn't become part of a stem" {
  expect Speller.compile("class n\nstems n mor, hus") fails BadRule { line: 2, .. }
}

test "a forbidden word needn't be one that the rules build" {
  expect Speller.compile("{compounds}forbid xyzzy # rude, and old").check("xyzzy") is :forbidden(_)
}

// There's no one letter for a capital ǰ.
const accents = """
  class n
  stems n j la lo
  suffix acute n -> n
    form add \u{301}
  suffix caron n -> n
    form add \u{30c}
  link joint n + n -> n
    form
  """

test "a forbidden word with a separate accent is rejected in capitals too" {
  speller = Speller.compile("{accents}\nforbid \u{1f0}la")
  expect speller.check(each("j\u{30c}la", "J\u{30c}la", "J\u{30c}LA")) is :forbidden(_)
}

test "a replaced word is outdated, even if it's built from a separate accent" {
  source = "{accents}\nreform 1\nreplace lá lo"
  expect new_spelling(source, "la\u{301}") == "lo" and new_spelling(source, "LA\u{301}") == "LO"
}

fn updated(word: Str) -> Text? {
  :outdated(older) = velmish().check(word) else return none
  "{older.new_spelling} since {older.reform}"
}

test "a respelled stem is updated wherever it's used, in the writer's casing" {
  expect updated("photo") == "foto since 2011"
  expect updated("Urphotoer") == "Urfotoer since 2011"
  expect updated("STENPHOTON") == "STENFOTON since 2011"
  expect velmish().accepts("urfotoer") and not velmish().accepts("urphotoer")
}

test "a revised affix or link is updated" {
  expect updated("lamporne") == "lamporna since 1952"
  expect updated("fjällampa") == "fjälllampa since 2011"
}

test "an affix changes its form to suit a respelled stem" {
  expect updated("theen") == "tehen since 1952"
  expect updated("thee-eld") == "teheld since 1952"
}

test "a word is carried through every later reform" {
  expect updated("qvarnerne") == "kvernerna since 1952"
  expect updated("kvarnerna") == "kvernerna since 2011"
}

test "a mixture that was never right is a mistake" {
  expect velmish().check(each("qvarnerna", "fotoerne", "dataphoto", "phooto")) is :unknown(_)
}

test "an older spelling of a forbidden word is a mistake" {
  expect velmish().check("qvarnqvarn") is :unknown(_)
}

test "a reform may give one stem the spelling that it takes from another" {
  speller = Speller.compile("class n\nstems n a b\nreform 1\nrespell n a b\nrespell n b c")
  expect speller.check("a") is :outdated(older) and older.new_spelling == "b"
  expect speller.accepts("b") and speller.accepts("c")
}

test "a replaced word is updated, whether or not the rules build it" {
  expect updated("paa") == "på since 1952"
  expect updated("Dalmor") == "Dalsmor since 2011"
  expect not velmish().accepts("dalmor") and velmish().accepts("dalmoren")
}

test "replacing and respelling follow on from each other" {
  speller = Speller.compile("""
    class n
    stems n a c
    reform 1
    respell n a b
    reform 2
    replace b c
    reform 3
    respell n c d
    """)

  expect speller.check(each("a", "b", "c")) is :outdated(older) and older.new_spelling == "d"
}

test "a reform may undo a replacement" {
  speller = Speller.compile("class n\nstems n a b\nreform 1\nreplace a b\nreform 2\nreplace b a")
  expect speller.accepts("a") and speller.accepts("A")
  expect speller.check("b") is :outdated(older)
    and older == Outdated { reform: "2", new_spelling: "a" }
}

// Returns the reform that replaced a word, and today's spelling.
fn reform_of(source: Str, word: Str) -> (Text, Text)? {
  :outdated(older) = Speller.compile(source).check(word) else return none
  (older.reform, older.new_spelling)
}

test "respelling a stem brings back a replaced word" {
  source = "class p\nstems p på\nreform 1\nreplace paa på\nreform 2\nrespell p på paa"
  expect Speller.compile(source).accepts(each("paa", "Paa", "PAA"))
  expect reform_of(source, "på") == ("2", "paa")
}

const aa_replaced = "class n\nbound r\nstems n aa bb cc\nreform 1\nreplace aa bb\n"

test "listing a stem brings back a replaced word, unless it's forbidden" {
  source = "{aa_replaced}reform 2\nstems n aa"
  expect Speller.compile(source).accepts(each("aa", "bb"))
  expect Speller.compile("{source}\nforbid aa").check("aa") is :forbidden(_)
}

test "a bound stem brings nothing back, and nor does one in the same reform" {
  rest = each("reform 2\nstems r aa", "stems n aa", "respell n cc aa")
  expect reform_of(aa_replaced + rest, "aa") == ("1", "bb")
}

test "a reform that gives a replaced word may replace it again, in either order" {
  gives = each("stems n aa", "respell n bb aa")
  lines = each("{gives}\nreplace aa cc", "replace aa cc\n{gives}")
  expect reform_of("{aa_replaced}reform 2\n{lines}", "Aa") == ("1", "Cc")
}

test "a replacement has to be a word" {
  expect Speller.compile("class n\nstems n a\nreform 1\nreplace a b") fails BadRule {
    line: 4,
    message: "`b` isn't a word after this reform",
  }
}

test "a word is updated even if an edition in between couldn't write it" {
  speller = Speller.compile("""
    class n
    stems n a
    suffix plural n -> n
      form add s
    reform 1
    revise plural
      form add t after b
    reform 2
    respell n a b
    """)

  expect speller.check("as") is :outdated(older) and older.new_spelling == "bt"
}

fn new_spelling(source: Str, word: Str) -> Text? {
  :outdated(older) = Speller.compile(source).check(word) else return none
  older.new_spelling
}

// A respelled stem brings back only itself, and not the words that are built from it.
const with_plural = "class n\nsuffix plural n -> n\nform add s"

test "a word that's respelled into a replaced one gets the replacement as it's spelled today" {
  source = """
    {with_plural}
    stems n a c e
    reform 1
    replace bs c
    reform 2
    respell n a b
    respell n c d
    """

  expect new_spelling(source + each("", "\nrespell n e c"), each("as", "bs")) == "d"
}

test "a word is a mistake if its reforms lead in a circle" {
  source = "{with_plural}\nstems n b\nreform 1\nreplace as bs\nreform 2\nrespell n b a"
  expect Speller.compile(source).check(each("as", "bs")) is :unknown(_)
}

test "meeting a line again with other capitals isn't a circle" {
  source = """
    {with_plural}
    stems n ab c
    reform 1
    replace bas abs
    reform 2
    replace Abs c
    respell n ab Ba
    """

  expect new_spelling(source, "bas") == "C"
}

test "a first capital doesn't turn a replacement into a name" {
  source = "class n\nstems n rosa Rosa\nreform 1\nreplace rhosa rosa\nreform 2\nrespell n rosa roza"
  expect new_spelling(source, "Rhosa") == "Roza"
}

test "a first capital doesn't get a word the replacement of a name" {
  source = """
    class n
    stems n rhosa blom Rosa Rosalie
    reform 1
    respell n rhosa rosa
    reform 2
    replace Rosa Rosalie
    replace rosa blom
    """

  expect new_spelling(source, "Rhosa") == "Blom" and new_spelling(source, "Rosa") == "Rosalie"
}

test "a word stays in capitals, even if it once had a single letter" {
  source = "class n\nstems n å\nreform 1\nreplace aa å\nreform 2\nrespell n å ao"
  expect new_spelling(source, "AA") == "AO" and new_spelling(source, "Aa") == "Ao"
}

fn corrections(word: Str, max_corrections: u32 = 3) -> Text? {
  match velmish().check(word, Limits { ..default_limits, max_corrections }) {
    :forbidden(found) | :unknown(found) => found.words.join(" ")
    else => none
  }
}

test "corrections have affixes and links of their own" {
  expect corrections("lampro") == "lampor lampa lampan"
  expect corrections("vindfisk", 1) == "vindsfisk"
  expect corrections("umlesre", 1) == "omleser"
  expect corrections("xxxxxxxx") == ""
}

test "fewer edits rank first, then fewer stems, then likely slips" {
  expect corrections("skol") == "sköl stor"
  expect corrections("fiskr") == "fisk fisken fiskmor"
  expect corrections("dalmo", 4) == "dal dalen daler dalsmor"
  expect corrections("nat", 2) == "natt kat"
  expect corrections("tad", 1) == "tal"
  expect corrections("lant", 1) == "land"
}

test "corrections keep the writer's capitals, and add those that are missing" {
  expect corrections("Skol", 1) == "Sköl" and corrections("SKOL", 1) == "SKÖL"
  expect corrections("velmia", 1) == "Velmia" and corrections("sKÖL", 1) == "sköl"

  speller = Speller.compile("class n\nstems n Rosa rosa")
  expect speller.check("rosx") is :unknown(found) and found.words == ["rosa", "Rosa"]
  expect speller.check("ROSX") is :unknown(found) and found.words == ["ROSA"]
}

test "a word with a separate accent is corrected to the composed one" {
  expect corrections("sko\u{308}l", 1) == "sköl"
}

test "a word that's built from separate accents is offered as a correction" {
  expect Speller.compile(accents).check("la\u{301}lo\u{301}x") is :unknown(found)
    and found.words.has("la\u{301}lo\u{301}")
}

test "a forbidden word gets corrections, and none is forbidden, replaced or outdated" {
  expect corrections("ustor", 1) == "stor"
  expect corrections("ustorr", 1) == "stor" and corrections("Fiskerr", 2) == "Fisken Fiskerna"
  expect corrections("dalmorr", 1) == "dalmorer"
  expect corrections("phto") == "foto"
}

test "a search that runs out of steps says so" {
  speller = velmish()
  expect speller.check("skol") is :unknown(found) and not found.is_cut_short
  expect speller.check("skol", Limits { max_corrections: 8, max_steps: 0 }) is :unknown(found)
    and found == Corrections { words: [], is_cut_short: true }
  expect speller.check("skol", Limits { max_corrections: 0, max_steps: 0 }) is :unknown(found)
    and found == Corrections { words: [], is_cut_short: false }
}

// A tilde stands for a soft hyphen.
fn hyphenated(word: Str, limits: Limits = default_limits) -> Corrections? {
  :unknown(found) = velmish().check(word.replace("~", "\u{ad}"), limits) else return none
  found
}

test "a hyphenated word's only correction is the word, or else today's spelling of it" {
  (word, meant) = each(
    ("ro~se~da~ler", "rosedaler"),
    ("Ro~se~da~ler", "Rosedaler"),
    ("tal~land", "talland"),
    ("qvar~nen", "kvernen"),
    ("~i’~~morgon~", "i’morgon"),
  )

  limits = Limits { max_corrections: each(1, 8), max_steps: each(0, default_limits.max_steps) }
  expect hyphenated(word, limits) == Corrections { words: [meant], is_cut_short: false }
  expect hyphenated(word, Limits { ..limits, max_corrections: 0 })
    == Corrections { words: [], is_cut_short: false }
}

test "any other hyphenated word gets the corrections that it would without its soft hyphens" {
  limits = Limits { ..default_limits, max_corrections: 3 }
  expect hyphenated("vind~fisk", limits)?.words == ["vindsfisk", "mildfisk", "sinefisk"]
  expect hyphenated("us~tor", limits)?.words == ["stor", "dator", "unustor"]
  expect hyphenated("Hus~mu~ser~na", limits)?.words == ["Husmössen", "Hushuserna", "Husljuserna"]
  expect hyphenated("~~~", limits) is some(found) and found.words.join(" ") == corrections("")
}
