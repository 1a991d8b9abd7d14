// Which corrections a mistake gets, and in what order.

import /src/corrections { Corrections, Limits }
import ./support/helpers { compiled, corrections_of, velmish }

test "corrections have affixes and links of their own" {
  expect corrections_of(velmish(), "lampro", 3) == ["lampor", "lampa", "lampan"]
  expect corrections_of(velmish(), "vindfisk", 1) == ["vindsfisk"]
  expect corrections_of(velmish(), "umlesre", 1) == ["omleser"]
  expect corrections_of(velmish(), "xxxxxxxx", 3) == []
}

test "fewer edits rank first, then fewer stems, then likely slips" {
  expect corrections_of(velmish(), "skol", 3) == ["sköl", "stor"]
  expect corrections_of(velmish(), "fiskr", 3) == ["fisk", "fisken", "fiskmor"]
  expect corrections_of(velmish(), "dalmo", 4) == ["dal", "dalen", "daler", "dalsmor"]
  expect corrections_of(velmish(), "nat", 2) == ["natt", "kat"]
  expect corrections_of(velmish(), "tad", 1) == ["tal"]
  expect corrections_of(velmish(), "lant", 1) == ["land"]
}

test "corrections keep the writer's capitals, and add those that are missing" {
  expect corrections_of(velmish(), "Skol", 1) == ["Sköl"]
    and corrections_of(velmish(), "SKOL", 1) == ["SKÖL"]
  expect corrections_of(velmish(), "velmia", 1) == ["Velmia"]
    and corrections_of(velmish(), "sKÖL", 1) == ["sköl"]

  speller = compiled("class n\nstems n Rosa rosa")
  expect speller.check("rosx") is :unknown(found) and found.words == ["rosa", "Rosa"]
  expect speller.check("ROSX") is :unknown(found) and found.words == ["ROSA"]
}

test "a forbidden word gets corrections, and none is forbidden, replaced or outdated" {
  expect corrections_of(velmish(), "ustor", 1) == ["stor"]
  expect corrections_of(velmish(), "ustorr", 1) == ["stor"]
    and corrections_of(velmish(), "Fiskerr", 2) == ["Fisken", "Fiskerna"]
  expect corrections_of(velmish(), "dalmorr", 1) == ["dalmorer"]
  expect corrections_of(velmish(), "phto", 3) == ["foto"]
}

test "a search that runs out of steps says so" {
  speller = velmish()
  expect speller.check("skol") is :unknown(found) and not found.is_cut_short
  expect speller.check("skol", Limits { max_corrections: 8, max_steps: 0 }) is :unknown(found)
    and found == Corrections { words: [], is_cut_short: true }
  expect speller.check("skol", Limits { max_corrections: 0, max_steps: 0 }) is :unknown(found)
    and found == Corrections { words: [], is_cut_short: false }
}
