// Stems that have forms of their own with a suffix.

import /speller { Speller }
import /src/corrections { Corrections, Limits }
import ./support/helpers { compiled, complaint, corrections_of, explain, updated, velmish }

const base = """
  class n pl def
  stems n mus hus dal mjölk
  prefix old n -> n
  form add ur
  suffix plural n -> pl
  form add er
  suffix the pl -> def
  form add en after ss
  form add na
  link join n + n -> n
  form
  irregular n mus plural möss
  irregular n mjölk plural
  """

fn base_and(lines: Str = "") -> Speller { compiled("{base} / {lines}") }

test "the sample language has irregular words" {
  expect explain(velmish(), "gesjungen")
    == "ge:participle-start *sjunge:verb *sjungen:participle-end"
  expect velmish().accepts(each("urgässen", "ögonna", "mjölken"))
  expect explain(velmish(), each("gåser", "mjölker", "gesjunget", "sjungen")) is none
  expect updated(velmish(), "ögorne") == "ögonna since 1952"
    and corrections_of(velmish(), "gåser", 1) == ["gäss"]
}

test "an irregular form holds after prefixes, in compounds and before more suffixes" {
  speller = base_and()
  for word in ["möss", "Möss", "MÖSS", "mössen", "urmöss", "mushuser", "huserna"] {
    expect explain(speller, word) is not none
  }

  for word in ["muser", "mössna", "mösshus", "mjölker", "husmjölker", "muserna", "husmuser"] {
    expect speller.check(word) is :unknown(_)
  }
}

test "a construction names the stem and the suffix, and marks only those" {
  expect explain(base_and(), "husmössen") == "hus:n :join *mus:n *möss:plural en:the"
  expect base_and().check("möss") is :accepted(built)
    and built.word_class == "pl"
    and built.pieces.map(piece => piece.kind.name) == ["stem", "suffix"]
}

const several_forms = "stems n pasmus / stems def muser / irregular n dal plural dalar däler"
  + " / irregular n hus plural hus huser"

test "a stem may have several forms, and other stems are untouched" {
  speller = base_and(several_forms)
  for word in ["pasmuser", "muser", "dalar", "däler", "husna", "huserna"] {
    expect speller.accepts(word)
  }

  expect speller.check(each("pasmöss", "daler")) is :unknown(_)
  expect explain(speller, "huser") == "*hus:n *huser:plural"
}

test "a stem with the same letters in another class is untouched" {
  speller = base_and("class v / stems v mus / prefix new v -> n / form add ny")
  expect speller.accepts("nymuser") and not speller.accepts("nymöss")
}

test "a stem that's listed twice is one stem" {
  speller = base_and(each("", "reform 1 / ") + "stems n mus")
  expect speller.accepts("möss") and not speller.accepts("muser")
}

const participles = """
  class v part
  bound half
  stems v sing ess
  prefix start v -> half
  form add g before e
  form add ge
  suffix end half -> part
  form add t
  irregular v sing end sungen
  irregular v ess end gessen
  """

test "the suffix takes the class of all that's before it, and a prefix sees the form" {
  speller = Speller.compile(participles)
  expect speller.accepts(each("gesungen", "gegessen"))
  expect speller.check(each("sungen", "ggessen", "gesingt", "gesst")) is :unknown(_)
}

test "none of the suffix's own forms need fit" {
  speller = base_and("suffix tiny n -> n / form add y after x / irregular n mus tiny mysse")
  expect explain(speller, "myssehus") == "*mus:n *mysse:tiny :join hus:n"
}

test "prefixes, suffixes and links drop from the form, and no letter twice" {
  speller = Speller.compile("""
    class n
    stems n gås ko
    prefix old n -> n
    form add ur drop j
    suffix plural n -> n
    form add er
    suffix the n -> n
    form add a drop s
    form add a drop j
    link join n + n -> n
    form add - drop ss before j
    irregular n gås plural jäss
    irregular n ko plural j
    """)

  expect explain(speller, "uräsa") == "-j+ur:old *gås:n *jäss:plural -s+a:the"
  expect speller.accepts(each("jä-jäss", "ur", "a")) and not speller.accepts("ura")
}

test "a form counts as one stem and two pieces" {
  expect explain(base_and("stems pl möss"), "möss") == "möss:pl"
  expect explain(base_and("stems n mö ss"), "möss") == "*mus:n *möss:plural"
  expect explain(base_and("stems n husmö / suffix s n -> pl / form add ss"), "husmöss")
    == "husmö:n ss:s"
}

test "a form has the language's own capitals, and may be forbidden" {
  speller = Speller.compile("capital ö OE\n{base}\nforbid urmöss")
  expect explain(speller, "MOESS") == "*mus:n *möss:plural" and not speller.accepts("MÖSS")
  expect speller.check("URMOESS") is :forbidden(_)
}

fn base_complaint(lines: Str) -> Text { complaint("{base} / {lines}") }

test base_complaint {
  "irregular n katt plural katter"  => "line 14: there's no stem `katt` of that class"
  "irregular pl mus plural möss"    => "line 14: there's no stem `mus` of that class"
  "irregular v mus plural möss"     => "line 14: there's no class `v`"
  "irregular n mus old urmus"       => "line 14: there's no suffix `old`"
  "irregular n mus join musa"       => "line 14: there's no suffix `join`"
  "irregular n mus dual musa"       => "line 14: there's no suffix `dual`"
  "irregular n hus plural hös, hus" => "line 14: `hös,` has a comma"
  "irregular n hus"                 => "line 14: expected `irregular CLASS STEM SUFFIX FORM...`"
  "suffix s n -> pl / form add s,"  => "line 15: `s,` has a comma"
}

test "a line has to come after its stem, and an edition has only one for a stem and a suffix" {
  expect base_complaint("irregular n ko plural kor / stems n ko").starts_with("line 14: ")
  expect base_complaint("stems n ko / irregular n ko plural kor") == "none"

  twice = "this edition already has a line for `mus` with `plural`"
  expect base_complaint("irregular n mus plural mös") == "line 14: {twice}"
  expect base_complaint("stems n mus / irregular n mus plural mös") == "line 15: {twice}"
}

test "the class and the suffix may have a comma in their names" {
  expect base_complaint("class a, / stems a, b / suffix c, a, -> n / form / irregular a, b c, d")
    == "none"
}

test "a reform may make a stem irregular, or regular again" {
  speller = base_and("reform 1 / irregular n dal plural dalar / regular n mus plural")
  expect speller.accepts(each("muser", "dalar"))
  expect updated(speller, "husdalerna") == "husdalarna since 1"
  expect updated(speller, "Mössen") == "Muserna since 1"
}

test "a reform's line takes the place of an earlier one" {
  speller = base_and("reform 1 / irregular n mus plural mys / irregular n mjölk plural mjölkar")
  expect updated(speller, "MÖSSEN") == "MYSNA since 1" and speller.accepts("mjölkar")
  expect speller.check("muser") is :unknown(_)
}

test "a word whose suffix a reform takes away is a mistake" {
  speller = base_and("reform 1 / irregular n mus plural / irregular n hus plural")
  expect speller.check(each("möss", "huser")) is :unknown(_)
}

const respelled = "irregular n dal plural dalar däler / reform 1 / respell n mus maus"
  + " / respell n hus haus / revise plural / form add or"

test "a respelled stem keeps its forms as they're written, and revise leaves them alone" {
  speller = base_and(respelled)
  expect explain(speller, "möss") == "*maus:n *möss:plural"
  expect speller.check(each("mausor", "muser")) is :unknown(_)
  expect updated(speller, "huser") == "hausor since 1"
  expect updated(speller, "husmöss") == "hausmöss since 1"
  expect updated(speller, "husdäler") == "hausdäler since 1"
}

test "a new spelling keeps the writer's form if it's listed today, and else has the first" {
  start = "irregular n dal plural dalar däler / reform 1 / respell n hus haus"
  speller = base_and(
    "{start} / irregular n dal plural dalor / reform 2 / irregular n dal plural "
      + "dalur dalor däler"
  )
  expect updated(speller, "husdäler") == "hausdäler since 1"
  expect updated(speller, "husdalar") == "hausdalur since 1"

  // The writer's form was the regular one.
  listing = base_and("reform 1 / respell n hus haus / irregular n dal plural dalar daler")
  expect updated(listing, "husdaler") == "hausdaler since 1"
}

test "a prefix changes its form to suit a reform's irregular form" {
  speller = Speller.compile("{participles}\nreform 1\nregular v ess end\nirregular v sing end eng")
  expect updated(speller, "gegessen") == "gesst since 1"
  expect updated(speller, "gesungen") == "geng since 1"
}

test "a line may come before or after its stem is respelled, but not both" {
  (before, after) = ("irregular n mus plural mys", "irregular n maus plural mys")
  lines = each("{before} / respell n mus maus", "respell n mus maus / {after}")
  expect updated(base_and("reform 1 / {lines}"), "möss") == "mys since 1"
  expect base_complaint("reform 1 / {before} / respell n mus maus / {after}")
    == "line 17: this edition already has a line for `maus` with `plural`"
  expect base_complaint("reform 1 / respell n mus maus / {before}")
    == "line 16: there's no stem `mus` of that class"
}

test "forms go with their stem, when another takes its letters" {
  speller = base_and(
    "reform 1 / "
      + each("respell n hus mus / respell n mus hus", "respell n mus hus / respell n hus mus")
  )
  expect explain(speller, "möss") == "*hus:n *möss:plural"
  expect updated(speller, "huser") == "muser since 1"
}

test "a stem that's respelled into another makes one stem, with the forms of both" {
  speller =
    base_and("irregular n dal plural dalar / reform 1 / respell n mus dal / respell n hus dal")
  expect speller.accepts(each("möss", "dalar")) and not speller.accepts("daler")
  expect updated(speller, "huser") == "dalar since 1"
}

test "a bad regular line is reported with its line" {
  expect base_complaint("regular n mus plural") == "line 14: only a reform can make a stem regular"
  expect base_complaint("reform 1 / regular n hus plural")
    == "line 15: `hus` isn't irregular with `plural`"
  expect base_complaint("reform 1 / regular n katt plural")
    == "line 15: there's no stem `katt` of that class"
  expect base_complaint("reform 1 / regular n mus old") == "line 15: there's no suffix `old`"
  expect base_complaint("reform 1 / regular n mus" + each("", " plural muser"))
    == "line 15: expected `regular CLASS STEM SUFFIX`"
  expect base_complaint("reform 1 / regular n mus plural / reform 2 / regular n mus plural")
    == "line 17: `mus` isn't irregular with `plural`"
}

test "a reform has only one line for a stem and a suffix, of either kind" {
  lines = ["regular n mus plural", "irregular n mus plural mys"]
  expect base_complaint("reform 1 / {each(lines)} / {each(lines)}")
    == "line 16: this edition already has a line for `mus` with `plural`"
}

const replaced = "reform 1 / replace möss mus / replace muser hus / replace mauser hus"

test "an irregular form may be replaced, which leaves what's built from it" {
  speller = base_and("reform 1 / replace möss mus")
  expect updated(speller, "möss") == "mus since 1" and speller.accepts("husmöss")
}

test "an irregular line brings back the replaced words that it lists" {
  speller = base_and("reform 1 / replace möss mus / reform 2 / irregular n mus plural möss")
  expect speller.accepts(each("möss", "Möss", "MÖSS"))
  expect base_and("{replaced} / reform 2 / irregular n mus plural mys muser").accepts("muser")
}

test "a regular line brings back the form that its reform ends up with" {
  start = "{replaced} / replace musor hus / reform 2 / regular n mus plural"
  expect base_and(start).accepts("muser")
  expect base_and("{start} / respell n mus maus").accepts("mauser")

  revised = base_and("{start} / revise plural / form add or")
  expect revised.accepts("musor") and updated(revised, "muser") == "hus since 1"
}

test "nothing comes back in the same reform, from a respelled stem, or that's built on a form" {
  line = "irregular n mus plural möss"
  lines = each("{replaced} / {line}", "reform 1 / {line} / replace möss mus")
  expect updated(base_and(lines), "möss") == "mus since 1"
  expect updated(base_and("{replaced} / reform 2 / respell n mus maus"), "möss") == "maus since 1"
  expect not base_and("reform 1 / replace mössen mus / reform 2 / {line}").accepts("mössen")
}

test "a form that isn't a word by itself brings nothing back" {
  start = "stems part sungen singt\nreform 1\nreplace sungen sing\nreplace singt sing\nreform 2"
  line = each("irregular v sing end sungen", "regular v sing end")
  speller = Speller.compile("{participles}\n{start}\n{line}")
  expect not speller.accepts(each("sungen", "singt"))

  bound = "bound b / suffix s n -> b / form / {replaced} / reform 2 / irregular n hus s möss"
  expect not base_and(bound).accepts("möss")
}

test "a reform that brings a form back may replace it again, in either order" {
  (line, word) = each(("irregular n mus plural möss", "möss"), ("regular n mus plural", "muser"))
  lines = each("{line} / replace {word} dal", "replace {word} dal / {line}")
  expect updated(base_and("{replaced} / reform 2 / {lines}"), word) == "dal since 1"
}

test "a regular form's first correction is the irregular one, and the usual ones follow" {
  speller = base_and()
  expect corrections_of(speller, "muser", 2) == ["möss", "huser"]
  expect corrections_of(speller, "muser", 1) == ["möss"]
    and corrections_of(speller, "muser", 0) == []
  expect corrections_of(speller, "mössn", 2) == ["möss", "mössen"]
  expect corrections_of(speller, "mjölker", 1) == ["mjölk"]
}

test "it keeps the writer's capitals, and the other affixes take the forms that then fit" {
  expect corrections_of(base_and(), "MUSER", 1) == ["MÖSS"]
  expect corrections_of(base_and(), "Husmuserna", 1) == ["Husmössen"]
  expect corrections_of(Speller.compile(participles), "gesingt", 1) == ["gesungen"]
  expect corrections_of(Speller.compile(participles), "gesst", 1) == ["gegessen"]
  expect corrections_of(Speller.compile("capital ö OE\n{base}"), "MUSER", 1) == ["MOESS"]
  expect corrections_of(base_and("stems n Ko / irregular n Ko plural kyr"), "Koer", 1) == ["Kyr"]
}

test "it has the first form, and isn't offered twice" {
  expect corrections_of(base_and(several_forms), "daler", 3) == ["dalar", "däler", "dal"]
  expect corrections_of(base_and(respelled), "mausor", 1) == ["möss"]
}

test "it mends every place, and leaves those where the writer has a listed form" {
  speller = base_and("{several_forms} / link and pl + n -> n / form add -")
  expect corrections_of(speller, "muser-daler-muserna", 1) == ["möss-dalar-mössen"]
  expect corrections_of(speller, "däler-huser-muser", 1) == ["däler-huser-möss"]
}

test "a forbidden word gets it, and it's never a forbidden or replaced word" {
  expect base_and("forbid muser").check("muser") is :forbidden(found) and found.words[0] == "möss"
  expect corrections_of(base_and("forbid muser / reform 1 / replace muser hus"), "muser", 1)
    == ["möss"]

  speller = base_and(each("forbid möss", "reform 1 / replace möss mus"))
  expect corrections_of(speller, "muser", 100) is some(words)
    and words[0] == "huser"
    and not words.has("möss")
  expect speller.accepts("husmöss")
}

test "only the simplest reading is corrected" {
  start = "stems n husmus / irregular n husmus plural"
  expect corrections_of(base_and("{start} rattor"), "husmuser", 100) is some(words)
    and words[0] == "rattor"
    and not words.has("husmöss")
  expect corrections_of(base_and(start), "husmuser", 100) is some(words)
    and not words.has("husmöss")
}

test "it takes no steps" {
  expect base_and().check("muser", Limits { max_corrections: 1, max_steps: 0 }) is :unknown(found)
    and found == Corrections { words: ["möss"], is_cut_short: false }
  expect base_and().check("muser", Limits { max_corrections: 2, max_steps: 0 }) is :unknown(found)
    and found == Corrections { words: ["möss"], is_cut_short: true }
}
