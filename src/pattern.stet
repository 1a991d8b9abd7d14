// A condition on the first or last letters of a stem or an affix, such as `[^aeiou]y`.

// Matches one letter.
type Choice { letters: List<Char>, is_negated: Bool = false }

// With no choices, it matches anything.
pub type Pattern { choices: List<Choice> = [] }

pub fn Pattern.anything() -> Pattern { Pattern {} }

// Returns none if a bracket has no partner, or a pair of them holds no letter.
pub fn Pattern.parse(text: Str) -> Pattern? {
  var choices = List<Choice>(), rest = text
  while rest.next_char() is some(letter) {
    if letter == ']' { return none }
    if letter != '[' {
      choices.push(Choice { letters: [letter] })
      continue
    }

    (inside, after) = rest.cut(']')
    letters = inside.trim_prefix("^")
    if letters.is_empty() or letters.has('[') { return none }
    choices.push(Choice { letters: letters.char_list(), is_negated: inside.starts_with("^") })
    rest = try after
  }

  Pattern { choices }
}

pub fn Pattern.begins(self, text: Str) -> Bool {
  claim result == @matches_at(utf8_chars(text.bytes), 0)
  claim never panics
  claim terminates

  var rest = text
  for at, choice in @choices {
    invariant at <= utf8_chars(text.bytes).size
      and utf8_chars(rest.bytes) == utf8_chars(text.bytes)[at..]

    if not choice.matches(rest.next_char()) { return false }
  }

  true
}

pub fn Pattern.ends(self, text: Str) -> Bool {
  spec points = utf8_chars(text.bytes)

  claim result == @matches_at(points, points.size - @choices.size)
  claim never panics
  claim terminates

  var rest = text
  for at, choice in reverse @choices {
    invariant 0 <= points.size - @choices.size + at
      and utf8_chars(rest.bytes) == points[..points.size - @choices.size + at]
    invariant every done in at..@choices.size {
      @choices[done].allows(points[points.size - @choices.size + done])
    }

    spec before = rest.bytes
    letter = rest.next_back()
    proof utf8_chars_cut(before, rest.size)
    if not choice.matches(letter) { return false }
  }

  true
}

fn Choice.matches(self, found: Char?) -> Bool {
  found is some(letter) and @letters.has(letter) != @is_negated
}

// Each choice allows one of the letters, in order from `start`.
spec fn Pattern.matches_at(self, points: [Int], start: Int) -> Bool {
  0 <= start <= points.size - @choices.size
    and every at, choice in @choices { choice.allows(points[start + at]) }
}

spec fn Choice.allows(self, point: Int) -> Bool {
  is_listed = any letter in @letters { Int(letter) == point }
  if @is_negated { not is_listed } else { is_listed }
}
