// Says which words of a rule are names, which stay as they're written and may have any character,
// and which are spellings in the language. A rule's keyword is its word at 0.

import unicode

table Field          | is_name: Bool {
  // Of a class, an affix or a reform.
  name               | true
  // A class's name, unless the writer left that out and it's really the first stem.
  class_before_stems | true
  spelling           | false
  // The stem that an `irregular` or a `regular` line is about.
  paired_stem        | false
  // It's the letters of a `capital` or a `similar` line, which have checks of their own.
  other              | false
}

table field_at(keyword: Str, at: Int) -> Field {
  "class" or "bound" or "reform"      | _      => :name
  "prefix" or "suffix" or "link"      | _      => :name
  "revise"                            | _      => :name
  "stems" or "respell"                | 1      => :class_before_stems
  "irregular" or "regular"            | 1 or 3 => :name
  "irregular" or "regular"            | 2      => :paired_stem
  "stems" or "respell" or "irregular" | _      => :spelling
  "form" or "forbid" or "replace"     | _      => :spelling
  _                                   | _      => :other
}

// Takes a rule's words with their apostrophes changed, and puts back its names as they're written.
pub fn with_names_of(rule: Str, take words: List<Str>) -> List<Str> {
  from rule, words
  claim result.size == old words.size and result.first() == (old words).first()
  claim if (old words).first() == "forbid" or (old words).first() == "capital" {
    result == old words
  }

  for at, written in unicode.words(rule) {
    if at > 0 and field_at(words[0], at).is_name { words[at] = written }
  }

  words
}

// Returns a complaint if one of a rule's spellings has a character such as a comma. Taken for a
// letter, it would make the rule miss the word that was meant.
pub fn stray_in(words: [Str], is_class: fn(Str) -> Bool) -> Text? {
  // A line's FORMs are reported before its stem.
  var in_stem: Text? = none
  for at in 1..words.size {
    word = words[at]
    stray = first_stray(word) else continue
    complaint = "`{word}` has {stray}"
    match field_at(words[0], at) {
      :spelling => return complaint
      :class_before_stems => if not is_class(word) { return complaint }
      :paired_stem => in_stem = complaint
      :name | :other => {}
    }
  }

  in_stem
}

fn first_stray(word: Str) -> Str? {
  for char in word.chars {
    if stray_name(char) is some(name) { return name }
  }

  none
}

table stray_name(char: Char) -> Str? {
  ','        => "a comma"
  ';'        => "a semicolon"
  '\u{ad}'   => "the invisible character U+00AD"
  '\u{200b}' => "the invisible character U+200B"
  '\u{2060}' => "the invisible character U+2060"
  '\u{feff}' => "the invisible character U+FEFF"
  else       => none
}
