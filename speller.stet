// Checks words against the stems and rules that a language academy publishes.
//
// Text comes in as bytes and not as Str, because C's call would be stopped if a Str weren't UTF-8,
// and a document can hold anything.

import ./src/reader { BadRule, read_rulebook }
import ./src/rulebook { Rulebook, StemId }
import ./src/trie { Trie }

// A compiled rulebook. It never changes, so any number of threads can use one at once.
pub type Speller { book: Rulebook, stems: Trie<StemId> }

// Compiles the text of a rulebook, which isn't needed afterward.
export fn Speller.compile(source: [u8]) -> Speller fails BadRule {
  book = read_rulebook(source)
  var pairs = List<(Text, StemId)>()
  for id: StemId, stem in book.stems { pairs.push((stem.text, id)) }
  Speller { book, stems: Trie<StemId>.of(pairs) }
}

// Returns whether a word is right under the current spelling.
export fn Speller.accepts(self, word: [u8]) -> Bool {
  text = word.utf8() else return false
  var node = trie.root
  for wanted in text.chars {
    var next: trie.NodeId? = none
    @stems.each_child(node, (letter, child) => {
      if letter == wanted { next = child }
    })

    node = next else return false
  }

  @stems.values_at(node).any(id => @book.classes[@book.stems[id].class].stands_alone)
}
