// A rulebook, compiled to a machine that reads a word from left to right, a piece at a time. Its
// size depends on the stems and affixes, and not on how many words they build.

import ./rulebook { ClassId, Morph, Rulebook }
import ./trie { Trie }

// A piece as it shows in a word, where the next one may have dropped its last `back_cut` bytes.
pub data Entry { morph: Morph, back_cut: Size }

// All that the pieces so far require of the rest of the word.
pub type State = start | built(Built)

// A stem has been read, and maybe some suffixes.
pub data Built { last: Morph, back_cut: Size, class: ClassId }

pub type Grammar { pub readonly book: Rulebook, bases: Trie<Entry>, endings: Trie<Entry> }

pub fn Grammar.new(take book: Rulebook) -> Grammar {
  back_drops = Set.of(book.forms.map(form => form.drops))
  var bases = List<(Text, Entry)>(), endings = List<(Text, Entry)>()
  for id: rulebook.StemId, stem in book.stems {
    add_entries(edit bases, :stem(id), stem.text, back_drops)
  }

  for id: rulebook.FormId, form in book.forms {
    add_entries(edit endings, :form(id), form.adds, back_drops)
  }

  Grammar { book, bases: Trie<Entry>.of(bases), endings: Trie<Entry>.of(endings) }
}

// Adds a piece under its own letters, and under what each drop that fits would leave of them.
fn add_entries(edit entries: List<(Text, Entry)>, morph: Morph, text: Str, back_drops: Set<Text>) {
  for back_cut in 0..=text.size {
    dropped = text.slice(text.size - back_cut, text.size) else continue
    if back_cut == 0 or back_drops.has(dropped) {
      entries.push((text[..text.size - back_cut], Entry { morph, back_cut }))
    }
  }
}

// Returns the pieces that are worth trying in a state, by their letters.
pub fn Grammar.pieces_after(self, state: State) -> read Trie<Entry> {
  from self

  if state is :built(_) { @endings } else { @bases }
}

// Returns the state after a piece from `pieces_after`, or none if the rules don't allow it here.
pub fn Grammar.follow(self, state: State, entry: Entry) -> State? {
  match entry.morph {
    :stem(id) =>
      :built(Built { last: entry.morph, back_cut: entry.back_cut, class: @book.stems[id].class })
    :form(id) => {
      :built(built) = state else return none
      form = @book.forms[id]
      affix = @book.affixes[form.affix]
      if affix.takes != built.class or form.drops.size != built.back_cut { return none }
      if @book.choose_form(form.affix, @book.text_of(built.last)) != id { return none }
      :built(Built { last: entry.morph, back_cut: entry.back_cut, class: affix.gives })
    }
  }
}

// Returns the class of the word, if it may end in this state.
pub fn Grammar.finished_class(self, state: State) -> ClassId? {
  :built(built) = state else return none
  if built.back_cut == 0 and @book.classes[built.class].stands_alone { built.class } else { none }
}
