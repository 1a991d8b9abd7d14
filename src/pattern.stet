// A condition on the first or last letters of a stem or an affix, such as `[^aeiou]y`.

// Matches one letter.
type Choice { letters: List<Char>, is_negated: Bool = false }

// With no choices, it matches anything.
pub type Pattern { choices: List<Choice> = [] }

pub fn Pattern.anything() -> Pattern { Pattern {} }

// Returns none if a bracket has no partner, or a pair of them holds no letter.
pub fn Pattern.parse(text: Str) -> Pattern? {
  var choices = List<Choice>(), rest = text
  while rest.next_char() is some(letter) {
    if letter == ']' { return none }
    if letter != '[' {
      choices.push(Choice { letters: [letter] })
      continue
    }

    (inside, after) = rest.cut(']')
    letters = inside.trim_prefix("^")
    if letters.is_empty() or letters.has('[') { return none }
    choices.push(Choice { letters: letters.char_list(), is_negated: inside.starts_with("^") })
    rest = try after
  }

  Pattern { choices }
}

pub fn Pattern.begins(self, text: Str) -> Bool {
  claim never panics
  claim terminates

  var rest = text
  for choice in @choices {
    if not choice.matches(rest.next_char()) { return false }
  }

  true
}

pub fn Pattern.ends(self, text: Str) -> Bool {
  claim never panics
  claim terminates

  var rest = text
  for choice in reverse @choices {
    if not choice.matches(rest.next_back()) { return false }
  }

  true
}

fn Choice.matches(self, found: Char?) -> Bool {
  found is some(letter) and @letters.has(letter) != @is_negated
}
