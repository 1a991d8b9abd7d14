const velmish_rules: [u8] = embed "sample/velmish.rules"

fn velmish() -> Speller { Speller.compile(velmish_rules) }

test "a stem is a word, unless its class is bound" {
  speller = velmish()
  for word in ["mor", "sköl", "i", "Velmia"] { expect speller.accepts(word) }
  for word in ["", "mo", "morr", "skol", "velmia", "bryll"] { expect not speller.accepts(word) }
}

test "bytes that aren't UTF-8 are no word" { expect not velmish().accepts(['s', 'k', 0xf6, 'l']) }

test "an empty rulebook accepts nothing" { expect not Speller.compile("").accepts(each("", "a")) }
