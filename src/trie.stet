// A tree of letters that's built once and then only read. Each key may have several values.

pub type NodeId = u32

// A node's children are side by side in `nodes`, in the order of their letters, and so are its
// values in `values`.
type Node {
  letter: Char,
  first_child: NodeId,
  children_end: NodeId,
  first_value: u32,
  values_end: u32,
}

pub type Trie<T: Owned + Copy> { nodes: List<Node>, values: List<T> }

pub const root: NodeId = 0

// The sorted pairs whose keys share their first `depth` bytes, and so lie under one node.
type Branch { letter: Char, start: Size, end: Size, depth: Size }

// Values with the same key keep their order.
pub fn Trie.of(take pairs: List<(Text, T)>) -> Trie<T> {
  pairs.sort_by(pair => pair.0[..])

  var nodes = List<Node>(), values = List<T>(), waiting = Deque<Branch>()
  waiting.push_back(Branch { letter: ' ', start: 0, end: pairs.size, depth: 0 })
  while waiting.pop_front() is some(branch) {
    first_value = u32(values.size)
    var at = branch.start
    while at < branch.end and pairs[at].0.size == branch.depth {
      values.push(pairs[at].1)
      at += 1
    }

    // Nodes are numbered in the order in which they're queued.
    first_child = u32(nodes.size + 1 + waiting.size)
    while at < branch.end {
      start = at
      letter = letter_at(pairs[at].0, branch.depth)
      while at < branch.end and letter_at(pairs[at].0, branch.depth) == letter { at += 1 }
      waiting.push_back(Branch { letter, start, end: at, depth: branch.depth + letter.utf8_size() })
    }

    children_end = u32(nodes.size + 1 + waiting.size)
    nodes.push(Node {
      letter: branch.letter,
      first_child,
      children_end,
      first_value,
      values_end: u32(values.size),
    })
  }

  Trie { nodes, values }
}

fn letter_at(key: Str, at: Size) -> Char {
  (letter, _) = key.bytes.decode_char(at) else panic("keys that end here sort first")
  letter
}

// Returns the values of the key that leads to `node`.
pub fn Trie.values_at(self, node: NodeId) -> [T] {
  @values[@nodes[node].first_value..@nodes[node].values_end]
}

// Calls `visit` with each letter that can come next, and the node that it leads to.
pub fn Trie.each_child(self, node: NodeId, visit: fn(Char, NodeId)) {
  for child in @nodes[node].first_child..@nodes[node].children_end {
    visit(@nodes[child].letter, child)
  }
}
