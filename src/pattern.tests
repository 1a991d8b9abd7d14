fn begins(pattern: Str, text: Str) -> Bool? { (try Pattern.parse(pattern)).begins(text) }

fn ends(pattern: Str, text: Str) -> Bool? { (try Pattern.parse(pattern)).ends(text) }

test ends {
  "", ""            => some(true)
  "öl", "sköl"      => some(true)
  "sk", "sköl"      => some(false)
  "[aö]l", "sköl"   => some(true)
  "[^aö]l", "sköl"  => some(false)
  "[^aö]l", "fjäll" => some(true)
  "[^aö]l", "l"     => some(false)
}

test begins {
  "[aä]r", "ärlig" => some(true)
  "[^aä]", "ärlig" => some(false)
  "ig", "ärlig"    => some(false)
  "ii", "i"        => some(false)
}

test "brackets come in pairs, around some letters" {
  expect Pattern.parse(each("[a", "a]", "[]", "[^]", "[a[b]")) is none
}
