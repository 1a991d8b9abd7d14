test Casing.apply {
  Casing.as_listed, "Velmia"     => "Velmia"
  Casing.capitalized, "ärlig"    => "Ärlig"
  Casing.capitalized, "ǆem"      => "ǅem"
  Casing.capitalized, ""         => ""
  Casing.all_capitals, "sköl-eß" => "SKÖL-Eß"
}

test Casing.guess {
  ""      => Casing.as_listed
  "sKÖL"  => Casing.as_listed
  "Ä"     => Casing.capitalized
  "SKöl"  => Casing.capitalized
  "SKÖ-ß" => Casing.all_capitals
}
