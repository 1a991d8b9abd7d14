test Casing.apply {
  Casing.as_listed, "Velmia"     => "Velmia"
  Casing.capitalized, "ärlig"    => "Ärlig"
  Casing.capitalized, "ǆem"      => "ǅem"
  Casing.capitalized, ""         => ""
  Casing.all_capitals, "sköl-eß" => "SKÖL-Eß"
}
