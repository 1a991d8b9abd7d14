const own: List<Capital> = [
  Capital { letter: 'i', all: "İ", first: "İ" },
  Capital { letter: 'ß', all: "SS", first: "Ss" },
]

test Casing.apply {
  Casing.as_listed, "Velmia", []     => "Velmia"
  Casing.capitalized, "ärlig", []    => "Ärlig"
  Casing.capitalized, "ǆem", []      => "ǅem"
  Casing.capitalized, "", []         => ""
  Casing.all_capitals, "sköl-eß", [] => "SKÖL-Eß"
  Casing.as_listed, "ßiß", own       => "ßiß"
  Casing.capitalized, "ßiß", own     => "Ssiß"
  Casing.all_capitals, "ßiıIa", own  => "SSİIIA"
}

const unusual: List<Capital> = [
  Capital { letter: 'あ', all: "ア", first: "ア" },
  Capital { letter: 'n', all: "n", first: "N" },
]

test Casing.guess {
  "", []           => Casing.as_listed
  "sKÖL", []       => Casing.as_listed
  "Ä", []          => Casing.capitalized
  "SKöl", []       => Casing.capitalized
  "SKÖ-ß", []      => Casing.all_capitals
  "İKİ", own       => Casing.all_capitals
  "STRAßE", own    => Casing.all_capitals
  "Ssa", own       => Casing.capitalized
  "アあ", unusual  => Casing.capitalized
  "あア", unusual  => Casing.as_listed
  "アnア", unusual => Casing.all_capitals
}
