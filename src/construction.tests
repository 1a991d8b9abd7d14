fn piece(kind: Kind, text: Str, drops: Str = "") -> Piece { Piece { kind, name: "", text, drops } }

fn spelled(pieces: [Piece], casing: Casing = :as_listed) -> Text? {
  Construction { pieces, word_class: "", casing }.spell()
}

test "affixes drop letters from their neighbors" {
  expect spelled([piece(:stem, "lampa"), piece(:suffix, "or", "a"), piece(:suffix, "na")])
    == "lamporna"
  expect spelled([piece(:prefix, "ur", "ä"), piece(:stem, "ära"), piece(:suffix, "", "a")]) == "urr"
  expect spelled([piece(:stem, "rosa"), piece(:link, "e", "a"), piece(:stem, "dal")]) == "rosedal"
}

test "letters that aren't there can't be dropped, and none is dropped twice" {
  expect spelled([piece(:stem, "mor"), piece(:suffix, "or", "a")]) is none
  expect spelled([piece(:prefix, "u", "a"), piece(:stem, "mor")]) is none
  expect spelled([piece(:prefix, "u", "ab"), piece(:stem, "abc"), piece(:suffix, "e", "bc")])
    is none
}

test "the casing applies to what's left after the drops" {
  expect spelled([piece(:prefix, "", "u"), piece(:stem, "umild")], :capitalized) == "Mild"
}

test "an irregular suffix is written in place of its stem, and its neighbors drop from it" {
  geese: List<Piece> = [
    Piece { ..piece(:stem, "gås"), is_irregular: true },
    Piece { ..piece(:suffix, "jäss"), is_irregular: true },
  ]

  expect spelled(geese, :capitalized) == "Jäss"
  expect spelled([piece(:prefix, "ur", "j")] + geese + [piece(:suffix, "en", "s")]) == "uräsen"
  expect spelled([piece(:prefix, "ur", "g")] + geese) is none
  expect spelled(geese + [piece(:suffix, "en", "ås")]) is none
}

test "the apostrophes that are left after the drops and the casing get their kinds in order" {
  built = Construction {
    pieces: [piece(:stem, "ŉa'b'"), piece(:suffix, "‘c'", "'")],
    word_class: "",
    casing: :capitalized,
    capitals: [Capital { letter: 'ŉ', all: "'N", first: "'N" }],
  }

  expect built.spell() == "'Na'b‘c'"
  expect Construction { ..built, apostrophes: [:curly, :straight, :curly] }.spell() == "’Na'b‘c’"
  expect Construction { ..built, apostrophes: [:straight, :curly] }.spell() == "'Na’b‘c'"
}
