// Random little languages, and a slow, plain account of their words. It follows README.md's
// description of the rules, and calls none of the library's code.

import random
import /src/construction { Construction }

pub const alphabet: List<Text> = ["a", "b", "é"]

const capitals: List<Text> = ["A", "B", "É"]

// Only the last of these is bound.
const classes: List<Text> = ["x", "y", "z"]

// A pattern as it's written, and all that it matches.
data Condition { pattern: Text, matches: List<Text> }

const no_condition = Condition { pattern: "", matches: [""] }

const conditions: List<Condition> = [
  Condition { pattern: "a", matches: ["a"] },
  Condition { pattern: "[^a]", matches: ["b", "é", "A", "B", "É"] },
  Condition { pattern: "[aé]b", matches: ["ab", "éb"] },
]

pub type Kind = stem | prefix | suffix | link

data Form { add: Text, drop: Text, after: Condition, before: Condition }

// A stem or an affix. A stem has the class that it `gives`, and only a link `joins`.
pub data Rule {
  kind: Kind,
  name: Text,
  takes: Text,
  joins: Text,
  gives: Text,
  text: Text = "",
  forms: List<Form> = [],
}

pub data Language { rules: List<Rule>, has_capitals: Bool = false }

pub fn random_language(edit rng: random.Rng, has_capitals: Bool = false) -> Language {
  kinds: List<Kind> = [:stem, :stem, :stem, :prefix, :suffix, :link, pick(edit rng, Kind.all)]
  var rules = List<Rule>()
  for at, kind in kinds {
    var rule = Rule {
      kind,
      name: "rule{at}",
      takes: random_class(edit rng),
      joins: random_class(edit rng),
      gives: random_class(edit rng),
    }

    respell(edit rng, edit rule, has_capitals)
    rules.push(rule)
  }

  Language { rules, has_capitals }
}

pub fn pick<T: Copy + Owned>(edit rng: random.Rng, choices: [T]) -> T {
  choices[rng.below(choices.size)]
}

// One class is much the commonest, so that most rules fit together.
fn random_class(edit rng: random.Rng) -> Text {
  if rng.below(3) > 0 { "x" } else { pick(edit rng, classes) }
}

pub fn random_letters(edit rng: random.Rng, count: Int, has_capitals: Bool = false) -> Text {
  var text = ""
  for _ in 0..count {
    is_capital = has_capitals and rng.below(5) == 0
    text.add(pick(edit rng, if is_capital { capitals } else { alphabet }))
  }

  text
}

fn random_condition(edit rng: random.Rng, is_allowed: Bool) -> Condition {
  if is_allowed and rng.below(3) == 0 { pick(edit rng, conditions) } else { no_condition }
}

// Gives a stem new letters, or an affix new forms.
fn respell(edit rng: random.Rng, edit rule: Rule, has_capitals: Bool) {
  if rule.kind is :stem {
    count = 1 + rng.below(3)
    rule.text = random_letters(edit rng, count, has_capitals)
    return
  }

  rule.forms.clear()
  for _ in 0..=rng.below(3) {
    (added, dropped) = (rng.below(3), pick(edit rng, [0, 0, 0, 1, 1, 2]))
    rule.forms.push(Form {
      add: random_letters(edit rng, added, has_capitals),
      drop: random_letters(edit rng, dropped),
      after: random_condition(edit rng, rule.kind is not :prefix),
      before: random_condition(edit rng, rule.kind is not :suffix),
    })
  }
}

pub fn Language.source(self) -> Text {
  var text = "class x y\nbound z\n"
  for rule in @rules {
    text.add(match rule.kind {
      :stem => "stems {rule.gives} {rule.text}\n"
      :link => "link {rule.name} {rule.takes} + {rule.joins} -> {rule.gives}\n"
      else => "{rule.kind} {rule.name} {rule.takes} -> {rule.gives}\n"
    })

    text.add(form_lines(rule))
  }

  text
}

// Returns the language after a random reform, and the text of that reform.
pub fn Language.reformed(self, edit rng: random.Rng, name: Str) -> (Language, Text) {
  var rules = copy @rules, text = "reform {name}\n", settled = List<Int>()
  for at, before in @rules {
    if rng.below(3) > 0 or settled.has(at) { continue }
    respell(edit rng, edit rules[at], @has_capitals)
    if before.kind is not :stem {
      text.add("revise {before.name}\n{form_lines(rules[at])}")
      continue
    }

    // A stem that's listed twice is still one stem.
    new_text = rules[at].text
    text.add("respell {before.gives} {before.text} {new_text}\n")
    for other, twin in @rules {
      if twin.kind is :stem and (twin.gives, twin.text) == (before.gives, before.text) {
        rules[other].text = new_text
        settled.push(other)
      }
    }
  }

  if rng.below(2) == 0 {
    var stem = Rule { kind: :stem, name: "", takes: "", joins: "", gives: random_class(edit rng) }
    respell(edit rng, edit stem, @has_capitals)
    text.add("stems {stem.gives} {stem.text}\n")
    rules.push(stem)
  }

  (Language { ..self, rules }, text)
}

fn form_lines(rule: Rule) -> Text {
  var text = ""
  for form in rule.forms {
    text.add("form")
    for (key, value) in [
      ("add", form.add),
      ("drop", form.drop),
      ("after", form.after.pattern),
      ("before", form.before.pattern),
    ] {
      if not value.is_empty() { text.add(" {key} {value}") }
    }

    text.add("\n")
  }

  text
}

// A word's pieces, as positions in `rules`.
pub type Recipe = List<Int>

// Returns the rules that a reported construction names.
pub fn Language.recipe_of(self, built: Construction) -> Recipe {
  built.pieces.map(piece => {
    found = @rules.find_where(rule => {
      is_named = if rule.kind is :stem {
        (rule.gives, rule.text) == (piece.name, piece.text)
      } else {
        rule.name == piece.name
      }

      is_named and rule.kind.name == piece.kind.name
    })

    found else panic("the piece isn't in the rulebook")
  })
}

// Returns the class of what the pieces make, or none if they don't fit together.
pub fn Language.class_of(self, recipe: [Int]) -> Text? {
  last = @rules[try recipe.last()]
  if last.kind is :suffix {
    return if @class_of(recipe[..recipe.size - 1]) == last.takes { last.gives } else { none }
  }

  if recipe.find_last_where(at => @rules[at].kind is :link) is some(at) {
    link = @rules[recipe[at]]
    fits = @class_of(recipe[..at]) == link.takes and @prefixed_class(recipe[at + 1..]) == link.joins
    return if fits { link.gives } else { none }
  }

  @prefixed_class(recipe)
}

fn Language.prefixed_class(self, recipe: [Int]) -> Text? {
  first = @rules[try recipe.first()]
  fits = match first.kind {
    :stem => recipe.size == 1
    :prefix => @prefixed_class(recipe[1..]) == first.takes
    else => false
  }

  if fits { first.gives } else { none }
}

// Returns the word that the pieces make, if they make one.
pub fn Language.word_of(self, recipe: [Int]) -> Text? {
  if (try @class_of(recipe)) == "z" { return none }

  // Each affix's form depends on pieces that are nearer to a stem, so those are settled first.
  rules = recipe.map(at => @rules[at])
  var texts = rules.map(rule => rule.text)
  var fronts = List.filled(rules.size, 0), backs = List.filled(rules.size, 0)
  for at, rule in reverse rules {
    if rule.kind is not :prefix { continue }
    form = try first_fit(rule, "", texts[at + 1])
    (texts[at], fronts[at + 1]) = (form.add, form.drop.size)
  }

  for at, rule in rules {
    if rule.kind is :stem | :prefix { continue }
    form = try first_fit(rule, texts[at - 1], if rule.kind is :link { texts[at + 1] } else { "" })
    (texts[at], backs[at - 1]) = (form.add, form.drop.size)
  }

  var word = ""
  for at, text in texts { word.add(try text.slice(fronts[at], text.size - backs[at])) }
  if word.is_empty() { none } else { word }
}

fn first_fit(rule: Rule, left: Str, right: Str) -> Form? {
  try rule.forms.first_where(form => {
    form.after.matches.any(text => left.ends_with(text))
      and form.before.matches.any(text => right.starts_with(text))
      and if rule.kind is :prefix {
        right.starts_with(form.drop)
      } else {
        left.ends_with(form.drop)
      }
  })
}

// Returns every list of one to `longest` numbers below `count`.
pub fn all_lists(count: Int, longest: Int) -> List<List<Int>> {
  var all = List<List<Int>>(), latest: List<List<Int>> = [[]]
  for _ in 0..longest {
    latest = latest.flat_map(start => List.filled_by(count, next => start + [next]))
    all.extend(latest)
  }

  all
}

pub fn all_texts(longest: Int, has_capitals: Bool = false) -> List<Text> {
  letters = if has_capitals { alphabet + capitals } else { copy alphabet }
  all_lists(letters.size, longest).map(list => list.map(at => letters[at]).join(""))
}

pub fn upper(word: Str) -> Text { word.replace("a", "A").replace("b", "B").replace("é", "É") }

pub fn lower(word: Str) -> Text { word.replace("A", "a").replace("B", "b").replace("É", "é") }

// A `capital` line. The letter is no edit away from `counts_as`.
pub data Own { letter: Text, all: Text, first: Text, counts_as: Text }

// These capitals are shared with another letter, are several letters, or have changed places.
pub const own_capitals: List<List<Own>> = [
  [Own { letter: "é", all: "A", first: "A", counts_as: "é" }],
  [Own { letter: "é", all: "A", first: "É", counts_as: "É" }],
  [Own { letter: "é", all: "BB", first: "Bb", counts_as: "é" }],
  [
    Own { letter: "b", all: "AÉ", first: "AÉ", counts_as: "b" },
    Own { letter: "é", all: "ÉAÉ", first: "É", counts_as: "É" },
  ],
  [
    Own { letter: "a", all: "B", first: "B", counts_as: "B" },
    Own { letter: "b", all: "A", first: "A", counts_as: "A" },
  ],
]

// Returns the word as it's listed, with a first capital, and in all capitals.
pub fn casings_of(word: Str, own: [Own] = []) -> List<Text> {
  first_size = word.char_list()[0].utf8_size()
  first =
    own.first_where(line => line.letter == word[..first_size])?.first else upper(word[..first_size])

  var all = Text(word)
  for line in own { all = all.replace(line.letter, line.all) }
  [word, first + word[first_size..], upper(all)]
}

// The textbook count of additions, removals, changes and swaps, with no letter edited twice.
pub fn edits_between(first: Str, second: Str) -> Int {
  (a, b) = (first.char_list(), second.char_list())
  var counts = List.filled_by(a.size + 1, i => List.filled_by(b.size + 1, j => i + j))
  for i in 1..=a.size {
    for j in 1..=b.size {
      changed = counts[i - 1][j - 1] + Int(a[i - 1] != b[j - 1])
      counts[i][j] = min(changed, min(counts[i - 1][j], counts[i][j - 1]) + 1)
      if i > 1 and j > 1 and a[i - 1] == b[j - 2] and a[i - 2] == b[j - 1] {
        counts[i][j] = min(counts[i][j], counts[i - 2][j - 2] + 1)
      }
    }
  }

  counts[a.size][b.size]
}
