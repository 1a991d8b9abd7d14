// Ranks the words that a writer may have meant.

import unicode
import ./analysis { analyze_current, find_pieces, is_accepted }
import ./apostrophe { Apostrophe }
import ./casing { Casing }
import ./distance { Cost, Typed }
import ./grammar { Grammar }
import ./nearby { each_nearby }
import ./rulebook { Standard }
import ./rules { is_right }
import ./spelling { spell_in }

// How much to ask of a search for corrections. If either is 0, there's no search. Correcting a
// regular form to an irregular one needs no search, and takes no steps. Nor does correcting a word
// that's right or an older spelling without its soft hyphens.
pub data Limits {
  max_corrections: u32,
  // A step is about one letter tried in one stem or affix, or one form tried. Compounds have no
  // longest length, so without this a long word could keep the search busy for hours.
  max_steps: u32,
}

export const default_limits = Limits { max_corrections: 8, max_steps: 20_000_000 }

pub data Corrections {
  // The likeliest is first.
  words: List<Text>,
  // Whether `max_steps` ran out. If so, better corrections than these may have been missed.
  is_cut_short: Bool,
}

// Lower is better, and each field only settles the ties of those before it.
data Rank {
  edits: Int,
  // Free compounding builds many words that nobody uses, and they mustn't crowd out plain ones.
  stems: Int,
  cost: Cost,
  adds_capitals: Bool,
}

Rank is Ordered

// No word that a search finds ranks as high.
const first_rank = Rank { edits: -1, stems: 0, cost: 0, adds_capitals: false }

// Takes a word with the rulebook's kind of apostrophe, and gives corrections with `kind`.
pub fn corrections_for(
  grammar: Grammar,
  word: Str,
  kind: Apostrophe,
  limits: Limits,
) -> Corrections {
  claim every correction in result.words { is_right(grammar.book, correction) }
  claim result.words.size <= limits.max_corrections
  claim never panics
  claim terminates

  composed = unicode.nfc(word)
  casing = Casing.guess(composed, grammar.book.capitals)

  // A separate accent may stand for part of a stem's letter, or for an affix of its own.
  var spellings: List<Str> = [composed]
  spellings.push_unique(word)

  var ranks = Map<Text, Rank>(), steps = Int(limits.max_steps), is_cut_short = false
  if limits.max_corrections > 0
      and with_irregular_forms(grammar, word, casing, kind) is some(meant) {
    ranks[meant] = first_rank
  }

  // Each further edit costs many times the work, and ranks below all that's been found so far.
  for edits in 0..=distance.max_edits {
    invariant every found, _ in ranks { is_right(grammar.book, found) }

    if ranks.size >= limits.max_corrections or is_cut_short { break }
    for spelling in spellings {
      invariant every found, _ in ranks { is_right(grammar.book, found) }

      // Once the steps have run out, a later search is cut short too.
      typed = Typed.new(spelling, grammar.book.similar, casing, grammar.book.capitals)
      is_cut_short = not each_nearby(grammar, typed, edits, edit steps, (listed, cost) => {
        invariant every found, _ in ranks { is_right(grammar.book, found) }

        offer(edit ranks, grammar, casing, kind, listed, cost)
      })
    }
  }

  best = ranks.entry_list().sorted_by(entry => (entry.value, entry.key[..]))
  Corrections {
    words: best.first_items(limits.max_corrections).map(entry => entry.key),
    is_cut_short,
  }
}

// Returns what was meant by a word that has regular forms where the rules ask for irregular ones.
fn with_irregular_forms(grammar: Grammar, word: Str, casing: Casing, kind: Apostrophe) -> Text? {
  claim if result is some(meant) { is_right(grammar.book, meant) }
  claim never panics
  claim terminates

  if grammar.book.irregulars.is_empty() { return none }
  edition = grammar.book.current_edition()
  var found = try find_pieces(grammar, word, Standard { edition, allows_regular: true })

  // A capital that the writer's stem is listed with may be missing from the irregular form.
  found.casing = found.casing.at_least(casing)
  meant = kind.apply(try spell_in(grammar.book, found, edition))
  if is_accepted(grammar, meant) { meant } else { none }
}

// Ranks a word with the writer's casing and apostrophe, unless that spelling is forbidden or
// replaced.
fn offer(
  edit ranks: Map<Text, Rank>,
  grammar: Grammar,
  casing: Casing,
  kind: Apostrophe,
  listed: Str,
  cost: Cost,
) {
  claim every near, _ in ranks { (old ranks).has(near) or is_right(grammar.book, near) }
  claim never panics
  claim terminates

  word = kind.apply(casing.apply(listed, grammar.book.capitals))
  adds_capitals = casing.adds_capitals(listed, grammar.book.capitals)
  if ranks.get(word) is some(rank) and (rank.cost, rank.adds_capitals) <= (cost, adds_capitals) {
    return
  }

  found = analyze_current(grammar, word) else return
  ranks[word] = Rank {
    edits: distance.edit_count(cost),
    stems: found.morphs.count(morph => morph.has_stem()),
    cost,
    adds_capitals,
  }
}
