const own: List<Capital> = [
  Capital { letter: 'i', all: "İ", first: "İ" },
  Capital { letter: 'ß', all: "SS", first: "Ss" },
]

test Casing.apply {
  Casing.as_listed, "Velmia", []     => "Velmia"
  Casing.capitalized, "ärlig", []    => "Ärlig"
  Casing.capitalized, "ǆem", []      => "ǅem"
  Casing.capitalized, "", []         => ""
  Casing.all_capitals, "sköl-eß", [] => "SKÖL-Eß"
  Casing.as_listed, "ßiß", own       => "ßiß"
  Casing.capitalized, "ßiß", own     => "Ssiß"
  Casing.all_capitals, "ßiıIa", own  => "SSİIIA"
}

test Casing.guess {
  ""      => Casing.as_listed
  "sKÖL"  => Casing.as_listed
  "Ä"     => Casing.capitalized
  "SKöl"  => Casing.capitalized
  "SKÖ-ß" => Casing.all_capitals
}
