// How stems, prefixes, suffixes and links build words, and which construction is reported.

import ./support/helpers { compiled, explain, velmish }

test "a stem is a word, unless its class is bound" {
  speller = velmish()
  for word in ["mor", "sköl", "i", "Velmia"] { expect speller.accepts(word) }
  for word in ["", "mo", "morr", "skol", "velmia", "bryll"] { expect not speller.accepts(word) }
}

test "a suffix takes the first form that fits" {
  expect explain(velmish(), "lampor") == "lampa:noun -a+or:plural"
  expect explain(velmish(), "huser") == "hus:noun er:plural"
  expect explain(velmish(), "talte") == "tale:verb -e+te:past"
  expect explain(velmish(), "lesede") == "lese:verb de:past"
  expect explain(velmish(), "les") == "lese:verb -e+:command"
  expect explain(velmish(), each("lampaer", "husor", "talede", "leste", "lamp", "husn")) is none
}

test "suffixes stack by their classes" {
  expect explain(velmish(), "lesareerna") == "lese:verb -e+are:agent er:plural na:definite-plural"
  expect explain(velmish(), "bryllupen") == "bryll:root up:event en:definite"
  expect explain(velmish(), each("husna", "huserer", "hushet", "er")) is none
  expect velmish().check("mildhet") is :accepted(built) and built.word_class == "noun"
}

test "suffixes with no letters may form a cycle" {
  speller = compiled("""
    class noun verb
    stems noun mor
    suffix verbed noun -> verb
      form
    suffix nouned verb -> noun
      form
    """)

  expect speller.accepts("mor") and not speller.accepts("more")
}

test "a prefix takes the first form that fits" {
  expect explain(velmish(), "umild") == "u:negative mild:adjective"
  expect explain(velmish(), "unärlig") == "un:negative ärlig:adjective"
  expect explain(velmish(), "urosor") == "-r+ur:ancient rosa:noun -a+or:plural"
  expect explain(velmish(), each("unmild", "uärlig", "urrosa", "osa", "uhus", "om")) is none
}

test "prefixes stack, and apply before suffixes" {
  expect explain(velmish(), "omomleser") == "om:again om:again lese:verb r:present"
  expect explain(velmish(), "uklarheten") == "u:negative klar:adjective het:quality en:definite"
  expect explain(velmish(), "urlesare") is none
}

test "a bound class ties a prefix to a suffix" {
  expect explain(velmish(), "geomleset")
    == "ge:participle-start om:again lese:verb t:participle-end"
  expect explain(velmish(), each("gelese", "leset", "omgeleset")) is none
}

test "a link takes the first form that fits both its neighbors" {
  expect explain(velmish(), "stenhus") == "sten:noun :noun-noun hus:noun"
  expect explain(velmish(), "rosedal") == "rosa:noun -a+e:noun-noun dal:noun"
  expect explain(velmish(), "vindsfisk") == "vind:noun s:noun-noun fisk:noun"
  expect explain(velmish(), "lesare-eld") == "lese:verb -e+are:agent -:noun-noun eld:noun"
  expect explain(
    velmish(),
    each("stenshus", "rosadal", "vindfisk", "lesareeld", "lesare-hus", "vinds"),
  ) is none
}

test "a compound takes affixes and more stems" {
  expect explain(velmish(), "storurstenhuserna")
    == "stor:adjective :adjective-noun ur:ancient sten:noun :noun-noun hus:noun er:plural na:definite-plural"
  expect explain(velmish(), each("husstor", "husersten", "Velmiahus", "stenoch")) is none
}

test "the construction with the fewest stems is reported" {
  expect explain(velmish(), "husboken") == "husbok:noun en:definite"
}

test "the construction with the fewest pieces is reported" {
  expect explain(velmish(), "tal") == "tal:noun"
}
