// A speller finds a document's words by its own rulebook, which says whether an apostrophe at the
// end of one is a letter or a quotation mark.

import /speller { Speller }

fn words(speller: Speller, text: Str) -> List<Text> {
  var found = List<Text>(), rest = text
  while speller.first_word(rest) is some(span) {
    found.push(rest[span.start..span.end])
    rest = rest[span.end..]
  }

  found
}

// What a rulebook says of a spelling, by a line of its first edition and one of its reform.
table Status | first: Str  | reform: Str          | is_known: Bool {
  unlisted   | ""          | ""                   | false
  right      | "stems n *" | ""                   | true
  forbidden  | "forbid *"  | ""                   | true
  respelled  | "stems n *" | "respell n * new"    | true
  replaced   | ""          | "replace * new"      | true
  dead_end   | "stems n *" | "respell n * banned" | false
}

// What stands right beside a word.
table Edge | text: Str | is_apostrophe: Bool {
  nothing  | ""        | false
  straight | "'"       | true
  curly    | "’"       | true
  opening  | "‘"       | false
  double   | "\""      | false
}

data Token { before: Edge, is_in_capitals: Bool, after: Edge }

test "a word has the outer apostrophes that the rulebook knows it with" (
  both: Status,
  last: Status,
  first: Status,
  bare: Status,
  tokens: List<Token>,
) {
  listed = [("'l'é’", both), ("l'é'", last), ("’l'é", first), ("l'é", bare)]
  lines = listed.map(((word, status)) => status.first.replace("*", word))
    + ["reform 1"]
    + listed.map(((word, status)) => status.reform.replace("*", word))
  speller = Speller.compile("class n\nstems n new\nforbid banned\n" + lines.join("\n"))

  var document = "", expected = List<Text>()
  for Token { before, is_in_capitals, after } in tokens {
    word = if is_in_capitals { "L’É" } else { "l'é" }
    document.add("{before.text}{word}{after.text} ")
    expected.push(
      if before.is_apostrophe and after.is_apostrophe and both.is_known {
        "{before.text}{word}{after.text}"
      } else if after.is_apostrophe and last.is_known {
        "{word}{after.text}"
      } else if before.is_apostrophe and first.is_known {
        "{before.text}{word}"
      } else {
        Text(word)
      }
    )
  }

  expect words(speller, document) == expected
}

fn elided_words(text: Str) -> Text {
  source = "class n\nstems n un po' 's\nsuffix owner n -> n\nform add ' after s"
  words(Speller.compile(source), text).join("|")
}

test elided_words {
  "'s'"                => "'s'"
  "''po''"             => "po'"
  "po''s"              => "po'|'s"
  "po's"               => "po's"
  "un' 5' 's"          => "un|'s"
  "' s po '"           => "s|po"
  "'\u{ad}s p\u{ad}o'" => "s|p\u{ad}o"
  "'"                  => ""
}

test "a word keeps its apostrophe, whichever one rule gives it" {
  (source, word) = each(
    ("class n\nstems n A*", "A*"),
    ("class n\nstems n A\nprefix p n -> n\nform add *", "*A"),
    ("class n\nstems n A\nsuffix s n -> n\nform add *", "A*"),
    ("class n\nstems n B*A\nprefix p n -> n\nform drop B", "*A"),
    ("class n\nstems n A*B\nsuffix s n -> n\nform drop B", "A*"),
    ("class n\nstems n B\nsuffix s n -> n\nform\nirregular n B s A*", "A*"),
    ("capital ŉ N *N\nclass n\nstems n ŉ", "*N"),
    ("capital à A* À\nclass n\nstems n à", "A*"),
    ("forbid *A", "*A"),
    ("class n\nstems n B\nreform 1\nreplace A* B", "A*"),
  )

  written = word.replace("*", "'")
  expect words(Speller.compile(source.replace("*", each("'", "’"))), written) == [written]
}

test "a word that isn't UTF-8 takes no apostrophe" {
  text: [u8; 4] = ['\'', 's', 0xf6, '\'']
  expect Speller.compile("class n\nstems n 's").first_word(text) is some(span)
    and (span.start, span.end) == (1, 3)
}
