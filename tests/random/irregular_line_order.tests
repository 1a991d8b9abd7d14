// A few stems that keep taking each other's letters, with `irregular` and `regular` lines anywhere
// among the lines that list and respell them.

import random
import /speller { Speller }
import /src/bad_rule { BadRule }
import ../support/language_model { pick }

const spellings: List<Text> = ["a", "b", "c"]
const form_lists: List<List<Text>> = [[], ["x"], ["y"], ["z", "x"]]

// One listing of a stem. `forms` is none unless a line has made it irregular.
data Listed {
  letters: Text,
  is_new: Bool = true,
  has_line: Bool = false,
  forms: List<Text>? = none,
}

// Returns a random line, and whether it's allowed. If it is, it's applied to the stems.
fn next_line(edit rng: random.Rng, edit stems: List<Listed>, number: Int) -> (Text, Bool) {
  letters = pick(edit rng, spellings)
  named = stems.filter(stem => stem.letters == letters)
  match rng.below(8) {
    0 => {
      stems.push(Listed { letters })
      ("stems n {letters}", true)
    }
    1 | 2 => {
      for edit stem in stems { (stem.is_new, stem.has_line) = (false, false) }
      ("reform {number}", true)
    }
    3 | 4 => {
      new_letters = pick(edit rng, spellings)
      for edit stem in stems {
        if stem.letters == letters and not stem.is_new {
          (stem.letters, stem.is_new) = (new_letters, true)
        }
      }

      ("respell n {letters} {new_letters}", named.any(stem => not stem.is_new))
    }
    else => {
      forms: List<Text>? = if rng.below(3) == 0 { none } else { pick(edit rng, form_lists) }
      is_allowed = named.any(stem => forms is not none or stem.forms is not none)
        and not named.any(stem => stem.has_line)
      for edit stem in stems {
        if is_allowed and stem.letters == letters { (stem.forms, stem.has_line) = (forms, true) }
      }

      listed = forms else return ("regular n {letters} s", is_allowed)
      ("irregular n {letters} s {listed.join(" ")}", is_allowed)
    }
  }
}

fn plurals_of(stems: [Listed]) -> List<Text> {
  stems.flat_map(stem => {
    alike = stems.filter(other => other.letters == stem.letters).filter_map(other => other.forms)
    if alike.is_empty() { ["{stem.letters}s"] } else { alike.flat_map(forms => forms) }
  })
}

test "in whatever order the lines come, each stem has just its own forms" (seed: u64) {
  var rng = random.new(seed)
  var lines: List<Text> = ["class n pl", "suffix s n -> pl", "form add s", "stems n a b"]
  var stems: List<Listed> = [Listed { letters: "a" }, Listed { letters: "b" }]
  for number in 0..30 {
    (line, is_allowed) = next_line(edit rng, edit stems, number)
    source = (lines + [line]).join("\n")
    if not is_allowed {
      expect Speller.compile(source) fails BadRule { line: at, .. } and at == lines.size + 1
      continue
    }

    lines.push(line)
    speller = Speller.compile(source)
    for word in ["as", "bs", "cs", "x", "y", "z"] {
      expect speller.accepts(word) == plurals_of(stems).has(word)
    }
  }
}
