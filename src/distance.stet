// Measures how far a candidate is from what was typed, as the candidate grows letter by letter.
//
// An edit adds, removes or changes one letter, or swaps two neighbors. Capitals cost nothing,
// since letters are compared by their `edit_key`. A candidate's letters are counted as they'll be
// offered, so ß may be two of them.

import unicode
import ./casing { Capital, Casing, edit_key }

pub const max_edits = 2

// Swaps, doubled or undoubled letters and similar letters are likely slips. They cost so little
// less than other edits that fewer edits are always cheaper.
const edit_cost = 10
const likely_cost = 9

// Stands for any cost of more than `max_edits` edits.
const too_far = max_edits * edit_cost + 1

pub type Cost = Int where 0 <= it <= too_far

pub fn edit_count(cost: Cost) -> Int { cost.ceil_div(edit_cost) }

// The letters that are easily confused with each letter. All are keys.
pub type SimilarLetters { groups: Map<Char, List<Char>> = Map() }

pub fn SimilarLetters.new() -> SimilarLetters { SimilarLetters {} }

pub fn SimilarLetters.add_group(edit self, letters: [Char], capitals: [Capital]) {
  keys = letters.map(letter => edit_key(letter, capitals))
  for key in keys { @groups.get_or_insert(key, []).extend(keys) }
}

// Candidates will be offered in `casing`.
pub type Typed { letters: List<TypedLetter>, casing: Casing, capitals: [Capital] }

type TypedLetter { key: Char, similar: [Char] }

pub fn Typed.new(word: Str, similar: SimilarLetters, casing: Casing, capitals: [Capital]) -> Typed {
  from similar, capitals

  var letters = List<TypedLetter>()
  for letter in word.chars {
    key = edit_key(letter, capitals)
    letters.push(TypedLetter { key, similar: similar.groups.get(key) else [] })
  }

  Typed { letters, casing, capitals }
}

// Cell k is the cost from the candidate's first n letters to the first n + k - max_edits typed
// ones. The rest of the usual table's row is always too far.
const width = 2 * max_edits + 1
type Row = [Cost; width]

pub type Progress { pub readonly size: Size, last: Char?, row: Row, previous_row: Row }

// The candidate isn't so much longer than what was typed that it's too far for that alone.
pub spec fn Typed.is_near(self, progress: Progress) -> Bool {
  progress.size <= @letters.size + max_edits
}

// Returns the progress of a candidate that has no letters yet.
pub fn Typed.start(self) -> Progress {
  claim @is_near(result)
  claim never panics

  var row: Row = [too_far; width], cost = 0
  for count in 0..=min(max_edits, @letters.size) {
    invariant 0 <= cost <= max(count - 1, 0) * edit_cost

    if count > 0 { cost += @extra_cost(count - 1) }
    row[max_edits + count] = cost
  }

  Progress { size: 0, last: none, row, previous_row: [too_far; width] }
}

// Returns the cost of having typed the letter at `at` by mistake.
fn Typed.extra_cost(self, at: Size) -> Int {
  if at > 0 and @letters[at].key == @letters[at - 1].key { likely_cost } else { edit_cost }
}

// Adds a letter to a candidate, as the rulebook lists it.
pub fn Typed.advance(self, progress: Progress, letter: Char) -> Progress {
  proved require @is_near(progress)
  claim @is_near(result) or result.is_too_far()
  claim never panics

  own = @casing.own_capital(letter, progress.size == 0, @capitals)
    else return @advance_by(progress, edit_key(letter, @capitals))

  var further = progress
  for offered in own.chars {
    further = @advance_by(further, edit_key(offered, @capitals))
    if not further.can_end_within(max_edits) { break }
  }

  further
}

fn Typed.advance_by(self, progress: Progress, key: Char) -> Progress {
  proved require @is_near(progress)
  claim @is_near(result) or result.is_too_far()
  claim never panics

  missing_cost = if progress.last == key { likely_cost } else { edit_cost }
  var row: Row = [too_far; width]
  for k in 0..width {
    count = progress.size + 1 + k - max_edits
    if not 0 <= count <= @letters.size { continue }

    var cost = too_far
    if k + 1 < width { cost = min(cost, progress.row[k + 1] + missing_cost) }
    if count > 0 {
      typed = @letters[count - 1]
      cost = min(cost, progress.row[k] + typed.change_cost(key))
      if k > 0 { cost = min(cost, row[k - 1] + @extra_cost(count - 1)) }
      if count > 1 and progress.last == typed.key and @letters[count - 2].key == key {
        cost = min(cost, progress.previous_row[k] + likely_cost)
      }
    }

    row[k] = cost
  }

  Progress { size: progress.size + 1, last: key, row, previous_row: progress.row }
}

fn TypedLetter.change_cost(self, key: Char) -> Int {
  if key == @key { 0 } else if @similar.has(key) { likely_cost } else { edit_cost }
}

pub spec fn Progress.is_too_far(self) -> Bool {
  every k in 0..width { @row[k] == too_far }
}

// Returns whether any candidate that begins this way could be within `edits` edits.
pub fn Progress.can_end_within(self, edits: Int) -> Bool {
  proved require -1 <= edits <= max_edits
  claim if result { not @is_too_far() }
  claim never panics

  @row.any(cost => cost <= edits * edit_cost)
}

// Returns the least that a candidate which begins this way can cost.
pub fn Progress.least_cost(self) -> Cost { @row.min() else too_far }

// The letters that are worth trying next in a candidate.
pub type NextLetters {
  is_any: Bool,
  keys: [Char; 2 * width],
  count: Size,
  // Has the bit for each key, which rules out most other letters at once.
  bits: u64 = 0,
}
  claim @count <= 2 * width

// Most candidates have no edit to spare. Only a letter that matches or that completes a swap can
// continue those, and passing over the others saves most of a search's work.
pub fn Typed.next_letters(self, progress: Progress, edits: Int) -> NextLetters {
  proved require 0 <= edits <= max_edits
  claim never panics

  var next = NextLetters {
    is_any: progress.can_end_within(edits - 1),
    keys: [' '; 2 * width],
    count: 0,
  }

  for k in 0..width {
    invariant next.count <= 2 * k

    at = progress.size + k - max_edits
    typed = @letters.get(at) else continue
    if progress.row[k] <= edits * edit_cost { next.add(typed.key) }
    if at > 0 and progress.last == typed.key { next.add(@letters[at - 1].key) }
  }

  next
}

fn NextLetters.add(edit self, key: Char) {
  proved require @count < 2 * width
  claim @count == old @count + 1

  @keys[@count] = key
  @count += 1
  @bits |= bit_for(key)
}

// Returns whether a listed letter is offered as something that begins with one of `next`.
pub fn Typed.is_worth_trying(self, letter: Char, progress: Progress, next: NextLetters) -> Bool {
  if next.is_any { return true }
  key = if @capitals.is_empty() { unicode.upper_char(letter) } else { @first_key(letter, progress) }
  (next.bits & bit_for(key)) != 0 and next.keys[..next.count].has(key)
}

fn bit_for(key: Char) -> u64 { u64(1) << (Int(key) & 63) }

fn Typed.first_key(self, letter: Char, progress: Progress) -> Char {
  own = @casing.own_capital(letter, progress.size == 0, @capitals)
  edit_key(own?.chars.first() else letter, @capitals)
}

// Returns the cost of a candidate that ends here, or none if it's more than `max_edits` edits away.
pub fn Typed.total(self, progress: Progress) -> Cost? {
  cost = try progress.row.get(@letters.size - progress.size + max_edits)
  if cost < too_far { cost } else { none }
}
