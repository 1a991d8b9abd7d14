fn look_up(trie: Trie<Int>, key: Str) -> List<Int> {
  var node = root
  for wanted in key.chars {
    var next: NodeId? = none
    (first, end) = trie.children_of(node)
    for child in first..end {
      if trie.letter_of(child) == wanted { next = child }
    }

    node = next else return []
  }

  trie.values_at(node)
}

// The last two share their first byte.
table Letter | text: Str {
  a          | "a"
  acute      | "é"
  grave      | "è"
}

fn spelled(letters: [Letter]) -> Text { letters.map(letter => letter.text).join("") }

test "a key finds its own values, in the order given" (
  keys: List<List<Letter>>,
  other: List<Letter>,
) {
  pairs = List.filled_by(keys.size, i => (spelled(keys[i]), i))
  trie = Trie<Int>.of(pairs)
  for key in keys + [other] {
    text = spelled(key)
    expect look_up(trie, text) == pairs.filter(pair => pair.0 == text).map(pair => pair.1)
  }
}
