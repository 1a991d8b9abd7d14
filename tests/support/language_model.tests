// Random little languages, and a slow, plain account of their words. It follows README.md's
// description of the rules, and calls none of the library's code.

import random
import /src/construction { Construction }

pub const alphabet: List<Text> = ["a", "b", "é"]

const capitals: List<Text> = ["A", "B", "É"]

// Only the last of these is bound.
const classes: List<Text> = ["x", "y", "z"]

// A pattern as it's written, and all that it matches.
data Condition { pattern: Text, matches: List<Text> }

const no_condition = Condition { pattern: "", matches: [""] }

const conditions: List<Condition> = [
  Condition { pattern: "a", matches: ["a"] },
  Condition { pattern: "[^a]", matches: ["b", "é", "A", "B", "É"] },
  Condition { pattern: "[aé]b", matches: ["ab", "éb"] },
]

pub type Kind = stem | prefix | suffix | link

data Form { add: Text, drop: Text, after: Condition, before: Condition }

// A stem or an affix. A stem has the class that it `gives`, and only a link `joins`.
pub data Rule {
  kind: Kind,
  name: Text,
  takes: Text,
  joins: Text,
  gives: Text,
  text: Text = "",
  forms: List<Form> = [],
}

// An `irregular` line. Its stem and its suffix are positions in `rules`.
data Irregular { stem: Int, suffix: Int, forms: List<Text> }

pub data Language {
  rules: List<Rule>,
  irregulars: List<Irregular> = [],
  has_capitals: Bool = false,
  has_irregulars: Bool = false,
}

pub fn random_language(
  edit rng: random.Rng,
  has_capitals: Bool = false,
  has_irregulars: Bool = false,
) -> Language {
  kinds: List<Kind> = [:stem, :stem, :stem, :prefix, :suffix, :link, pick(edit rng, Kind.all)]
  var rules = List<Rule>()
  for at, kind in kinds {
    var rule = Rule {
      kind,
      name: "rule{at}",
      takes: random_class(edit rng),
      joins: random_class(edit rng),
      gives: random_class(edit rng),
    }

    respell(edit rng, edit rule, has_capitals)
    rules.push(rule)
  }

  var language = Language { rules, has_capitals, has_irregulars }
  _ = language.change_irregulars(edit rng)
  language
}

// Returns the `irregular` and `regular` lines that make the change.
fn Language.change_irregulars(edit self, edit rng: random.Rng) -> Text {
  if not @has_irregulars { return "" }
  var text = ""
  for (stem, suffix) in @pairs() {
    if rng.below(2) == 0 { continue }
    was_irregular = @forms_of(stem, suffix) is not none
    @irregulars = @irregulars.filter(line => not @is_for(line, stem, suffix))
    if was_irregular and rng.below(2) == 0 {
      text.add("regular {@names_of(stem, suffix)}\n")
      continue
    }

    var forms = List<Text>()
    for _ in 0..pick(edit rng, [0, 1, 1, 2, 2, 3]) {
      count = 1 + rng.below(3)
      letters = random_letters(edit rng, count, @has_capitals)
      forms.push(if rng.below(6) == 0 { @regular_form(stem, suffix) else letters } else { letters })
    }

    @irregulars.push(Irregular { stem, suffix, forms })
    text.add("irregular {@names_of(stem, suffix)} {forms.join(" ")}\n")
  }

  text
}

// Returns each stem with each suffix. A stem that's listed twice is here once.
fn Language.pairs(self) -> List<(Int, Int)> {
  var pairs = List<(Int, Int)>()
  for stem, rule in @rules {
    if rule.kind is not :stem or @rules[..stem].any(other => are_one_stem(rule, other)) { continue }
    for suffix, affix in @rules {
      if affix.kind is :suffix { pairs.push((stem, suffix)) }
    }
  }

  pairs
}

fn are_one_stem(a: Rule, b: Rule) -> Bool {
  a.kind is :stem and b.kind is :stem and (a.gives, a.text) == (b.gives, b.text)
}

fn Language.names_of(self, stem: Int, suffix: Int) -> Text {
  "{@rules[stem].gives} {@rules[stem].text} {@rules[suffix].name}"
}

fn Language.is_for(self, line: Irregular, stem: Int, suffix: Int) -> Bool {
  line.suffix == suffix and are_one_stem(@rules[line.stem], @rules[stem])
}

// Returns none unless these are a stem and a suffix that are irregular together.
pub fn Language.forms_of(self, stem: Int, suffix: Int) -> List<Text>? {
  lines = @irregulars.filter(line => @is_for(line, stem, suffix))
  if lines.is_empty() { none } else { lines.flat_map(line => line.forms) }
}

fn Language.regular_form(self, stem: Int, suffix: Int) -> Text? {
  letters_of([@rules[stem], @rules[suffix]])
}

// Returns the words that a reform's `irregular` and `regular` lines give with no other affix.
pub fn Language.forms_given_by(self, reform: Str) -> List<Text> {
  var words = List<Text>()
  for (stem, suffix) in @pairs() {
    if @class_of([stem, suffix]) is none | some("z") { continue }
    if reform.contains("\nirregular {@names_of(stem, suffix)} ") {
      words.append(@forms_of(stem, suffix) else [])
    } else if reform.contains("\nregular {@names_of(stem, suffix)}\n")
        and @regular_form(stem, suffix) is some(word) {
      words.push(word)
    }
  }

  words
}

pub fn pick<T: Copy + Owned>(edit rng: random.Rng, choices: [T]) -> T {
  choices[rng.below(choices.size)]
}

// One class is much the commonest, so that most rules fit together.
fn random_class(edit rng: random.Rng) -> Text {
  if rng.below(3) > 0 { "x" } else { pick(edit rng, classes) }
}

pub fn random_letters(edit rng: random.Rng, count: Int, has_capitals: Bool = false) -> Text {
  var text = ""
  for _ in 0..count {
    is_capital = has_capitals and rng.below(5) == 0
    text.add(pick(edit rng, if is_capital { capitals } else { alphabet }))
  }

  text
}

fn random_condition(edit rng: random.Rng, is_allowed: Bool) -> Condition {
  if is_allowed and rng.below(3) == 0 { pick(edit rng, conditions) } else { no_condition }
}

// Gives a stem new letters, or an affix new forms.
fn respell(edit rng: random.Rng, edit rule: Rule, has_capitals: Bool) {
  if rule.kind is :stem {
    count = 1 + rng.below(3)
    rule.text = random_letters(edit rng, count, has_capitals)
    return
  }

  rule.forms.clear()
  for _ in 0..=rng.below(3) {
    (added, dropped) = (rng.below(3), pick(edit rng, [0, 0, 0, 1, 1, 2]))
    rule.forms.push(Form {
      add: random_letters(edit rng, added, has_capitals),
      drop: random_letters(edit rng, dropped),
      after: random_condition(edit rng, rule.kind is not :prefix),
      before: random_condition(edit rng, rule.kind is not :suffix),
    })
  }
}

pub fn Language.source(self) -> Text {
  var text = "class x y\nbound z\n"
  for rule in @rules {
    text.add(match rule.kind {
      :stem => "stems {rule.gives} {rule.text}\n"
      :link => "link {rule.name} {rule.takes} + {rule.joins} -> {rule.gives}\n"
      else => "{rule.kind} {rule.name} {rule.takes} -> {rule.gives}\n"
    })

    text.add(form_lines(rule))
  }

  for (stem, suffix) in @pairs() {
    forms = @forms_of(stem, suffix) else continue
    text.add("irregular {@names_of(stem, suffix)} {forms.join(" ")}\n")
  }

  text
}

// Returns the language after a random reform, and the text of that reform.
pub fn Language.reformed(self, edit rng: random.Rng, name: Str) -> (Language, Text) {
  var rules = copy @rules, text = "reform {name}\n", settled = List<Int>()
  var irregulars = copy @irregulars
  for at, before in @rules {
    if rng.below(3) > 0 or settled.has(at) { continue }
    respell(edit rng, edit rules[at], @has_capitals)
    if before.kind is not :stem {
      text.add("revise {before.name}\n{form_lines(rules[at])}")
      continue
    }

    // A stem that's listed twice is still one stem.
    new_text = rules[at].text
    text.add("respell {before.gives} {before.text} {new_text}\n")
    for other, twin in @rules {
      if are_one_stem(twin, before) {
        rules[other].text = new_text
        settled.push(other)
      }
    }

    // If it joins another stem, that one's irregular forms come first.
    irregulars.sort_by(line => are_one_stem(@rules[line.stem], before))
  }

  if rng.below(2) == 0 {
    var stem = Rule { kind: :stem, name: "", takes: "", joins: "", gives: random_class(edit rng) }
    respell(edit rng, edit stem, @has_capitals)
    text.add("stems {stem.gives} {stem.text}\n")
    rules.push(stem)
  }

  var language = Language { ..self, rules, irregulars }
  text.add(language.change_irregulars(edit rng))
  (language, text)
}

fn form_lines(rule: Rule) -> Text {
  var text = ""
  for form in rule.forms {
    text.add("form")
    for (key, value) in [
      ("add", form.add),
      ("drop", form.drop),
      ("after", form.after.pattern),
      ("before", form.before.pattern),
    ] {
      if not value.is_empty() { text.add(" {key} {value}") }
    }

    text.add("\n")
  }

  text
}

// A word's pieces, as positions in `rules`.
pub type Recipe = List<Int>

// Returns the rules that a reported construction names.
pub fn Language.recipe_of(self, built: Construction) -> Recipe {
  built.pieces.map(piece => {
    found = @rules.find_where(rule => {
      is_named = if rule.kind is :stem {
        (rule.gives, rule.text) == (piece.name, piece.text)
      } else {
        rule.name == piece.name
      }

      is_named and rule.kind.name == piece.kind.name
    })

    found else panic("the piece isn't in the rulebook")
  })
}

// How a stem and the suffix after it are written together, by the stem's position in a recipe.
pub type Joins = Map<Int, Text>

// Returns how a construction writes each stem and suffix, whether or not they're irregular.
pub fn joins_of(built: Construction) -> Joins {
  var joins = Joins()
  for at, stem in built.pieces {
    suffix = built.pieces.get(at + 1) else continue
    if stem.kind is not :stem or suffix.kind is not :suffix { continue }
    kept = if stem.is_irregular { "" } else { stem.text.trim_suffix(suffix.drops) }
    joins[at] = kept + suffix.text
  }

  joins
}

// Returns the FORMs at each place in a recipe that's irregular, by the stem's position.
pub fn Language.irregular_places(self, recipe: [Int]) -> Map<Int, List<Text>> {
  var places = Map<Int, List<Text>>()
  if @irregulars.is_empty() { return places }
  for at in 1..recipe.size {
    if @forms_of(recipe[at - 1], recipe[at]) is some(forms) { places[at - 1] = forms }
  }

  places
}

// Returns every way to have a FORM at some of a recipe's irregular places, or at all or none.
pub fn Language.all_joins(self, recipe: [Int]) -> List<Joins> {
  var all: List<Joins> = [Joins()]
  for at, forms in @irregular_places(recipe) {
    for earlier in copy all {
      for form in forms {
        var joins = copy earlier
        joins[at] = form
        all.push(joins)
      }
    }
  }

  all
}

// Returns the class of what the pieces make, or none if they don't fit together.
pub fn Language.class_of(self, recipe: [Int]) -> Text? {
  last = @rules[try recipe.last()]
  if last.kind is :suffix {
    return if @class_of(recipe[..recipe.size - 1]) == last.takes { last.gives } else { none }
  }

  if recipe.find_last_where(at => @rules[at].kind is :link) is some(at) {
    link = @rules[recipe[at]]
    fits = @class_of(recipe[..at]) == link.takes and @prefixed_class(recipe[at + 1..]) == link.joins
    return if fits { link.gives } else { none }
  }

  @prefixed_class(recipe)
}

fn Language.prefixed_class(self, recipe: [Int]) -> Text? {
  first = @rules[try recipe.first()]
  fits = match first.kind {
    :stem => recipe.size == 1
    :prefix => @prefixed_class(recipe[1..]) == first.takes
    else => false
  }

  if fits { first.gives } else { none }
}

// Returns the word that the pieces make, if they make one. Where they're irregular, it has the
// preferred form if that's listed, and otherwise the first.
pub fn Language.word_of(self, recipe: [Int], preferred: Joins = Joins()) -> Text? {
  var joins = Joins()
  for at, forms in @irregular_places(recipe) {
    joins[at] = try (forms.first_where(form => preferred.get(at) == form) else forms.first())
  }

  @written_with(recipe, joins)
}

// Writes the pieces with these irregular forms, and regular ones everywhere else, right or not.
pub fn Language.written_with(self, recipe: [Int], joins: Joins) -> Text? {
  if (try @class_of(recipe)) == "z" { return none }
  var rules = List<Rule>()
  for at, position in recipe {
    if joins.has(at - 1) { continue }
    rules.push(Rule { ..@rules[position], text: joins.get(at) else @rules[position].text })
  }

  letters_of(rules)
}

fn letters_of(rules: [Rule]) -> Text? {
  // Each affix's form depends on pieces that are nearer to a stem, so those are settled first.
  var texts = rules.map(rule => rule.text)
  var fronts = List.filled(rules.size, 0), backs = List.filled(rules.size, 0)
  for at, rule in reverse rules {
    if rule.kind is not :prefix { continue }
    form = try first_fit(rule, "", texts[at + 1])
    (texts[at], fronts[at + 1]) = (form.add, form.drop.size)
  }

  for at, rule in rules {
    if rule.kind is :stem | :prefix { continue }
    form = try first_fit(rule, texts[at - 1], if rule.kind is :link { texts[at + 1] } else { "" })
    (texts[at], backs[at - 1]) = (form.add, form.drop.size)
  }

  var word = ""
  for at, text in texts { word.add(try text.slice(fronts[at], text.size - backs[at])) }
  if word.is_empty() { none } else { word }
}

fn first_fit(rule: Rule, left: Str, right: Str) -> Form? {
  try rule.forms.first_where(form => {
    form.after.matches.any(text => left.ends_with(text))
      and form.before.matches.any(text => right.starts_with(text))
      and if rule.kind is :prefix {
        right.starts_with(form.drop)
      } else {
        left.ends_with(form.drop)
      }
  })
}

// Returns every list of one to `longest` numbers below `count`.
pub fn all_lists(count: Int, longest: Int) -> List<List<Int>> {
  var all = List<List<Int>>(), latest: List<List<Int>> = [[]]
  for _ in 0..longest {
    latest = latest.flat_map(start => List.filled_by(count, next => start + [next]))
    all.extend(latest)
  }

  all
}

pub fn all_texts(longest: Int, has_capitals: Bool = false) -> List<Text> {
  letters = if has_capitals { alphabet + capitals } else { copy alphabet }
  all_lists(letters.size, longest).map(list => list.map(at => letters[at]).join(""))
}

pub fn upper(word: Str) -> Text { word.replace("a", "A").replace("b", "B").replace("é", "É") }

pub fn lower(word: Str) -> Text { word.replace("A", "a").replace("B", "b").replace("É", "é") }

// A `capital` line. The letter is no edit away from `counts_as`.
pub data Own { letter: Text, all: Text, first: Text, counts_as: Text }

// These capitals are shared with another letter, are several letters, or have changed places.
pub const own_capitals: List<List<Own>> = [
  [Own { letter: "é", all: "A", first: "A", counts_as: "é" }],
  [Own { letter: "é", all: "A", first: "É", counts_as: "É" }],
  [Own { letter: "é", all: "BB", first: "Bb", counts_as: "é" }],
  [
    Own { letter: "b", all: "AÉ", first: "AÉ", counts_as: "b" },
    Own { letter: "é", all: "ÉAÉ", first: "É", counts_as: "É" },
  ],
  [
    Own { letter: "a", all: "B", first: "B", counts_as: "B" },
    Own { letter: "b", all: "A", first: "A", counts_as: "A" },
  ],
]

// Returns the word as it's listed, with a first capital, and in all capitals.
pub fn casings_of(word: Str, own: [Own] = []) -> List<Text> {
  first_size = word.char_list()[0].utf8_size()
  first =
    own.first_where(line => line.letter == word[..first_size])?.first else upper(word[..first_size])

  var all = Text(word)
  for line in own { all = all.replace(line.letter, line.all) }
  [word, first + word[first_size..], upper(all)]
}

// The textbook count of additions, removals, changes and swaps, with no letter edited twice.
pub fn edits_between(first: Str, second: Str) -> Int {
  (a, b) = (first.char_list(), second.char_list())
  var counts = List.filled_by(a.size + 1, i => List.filled_by(b.size + 1, j => i + j))
  for i in 1..=a.size {
    for j in 1..=b.size {
      changed = counts[i - 1][j - 1] + Int(a[i - 1] != b[j - 1])
      counts[i][j] = min(changed, min(counts[i - 1][j], counts[i][j - 1]) + 1)
      if i > 1 and j > 1 and a[i - 1] == b[j - 2] and a[i - 2] == b[j - 1] {
        counts[i][j] = min(counts[i][j], counts[i - 2][j - 2] + 1)
      }
    }
  }

  counts[a.size][b.size]
}
