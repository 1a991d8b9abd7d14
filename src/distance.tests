fn cost_between(word: Str, candidate: Str) -> Int? {
  var similar = SimilarLetters.new()
  similar.add_group(['a', 'ä', 'å'], [])
  typed = Typed.new(word, similar, :as_listed, [])
  var progress = typed.start()
  for letter in candidate.chars { progress = typed.advance(progress, letter) }
  try typed.total(progress)
}

test cost_between {
  "", ""           => some(0)
  "SKÖL", "sköl"   => some(0)
  "skal", "sköl"   => some(10)
  "sköld", "sköl"  => some(10)
  "köl", "sköl"    => some(10)
  "Ärlig", "arlig" => some(9)
  "sklö", "sköl"   => some(9)
  "ssköl", "sköl"  => some(9)
  "nat", "natt"    => some(9)
  "ksll", "sköl"   => some(19)
  "öl", "sköl"     => some(20)
  "sköl", "öl"     => some(20)
  "l", "sköl"      => none
  "ksööl", "sköl"  => some(18)
  "kslöö", "sköl"  => none
  "nnnnat", "nat"  => none
}
