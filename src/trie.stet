// A tree of letters that's built once and then only read. Each key may have several values.

import ./casing { encoded }

pub type NodeId = u32

// A node's children are side by side in `nodes`, in the order of their letters, and so are its
// values in `values`.
type Node {
  letter: Char,
  first_child: NodeId,
  children_end: NodeId,
  first_value: u32,
  values_end: u32,
}

pub type Trie<T: Owned + Copy> {
  nodes: List<Node>,
  values: List<T>,
  // What it was made from, and which of those pairs lie under each node.
  sorted_pairs: ProofOnly<List<(Text, T)>>,
  branches: ProofOnly<List<Branch>>,
}
  claim @nodes.size == @branches.size and starts_at_root(@branches, @sorted_pairs.size)
  claim every branch in @branches { shares_key(branch, @sorted_pairs) }
  claim every id, node in @nodes {
    node.letter == @branches[id].letter
      and id < node.first_child
      and has_own_values(node, @branches[id], @values, @sorted_pairs)
      and has_own_children(node, @branches[id], @branches)
  }

pub const root: NodeId = 0

// The sorted pairs whose keys begin with the `depth` bytes of `key`, and so lie under one node.
type Branch { letter: Char, start: Size, end: Size, depth: Size, key: ProofOnly<List<u8>> }

// Values with the same key keep their order.
pub fn Trie.of(take pairs: List<(Text, T)>) -> Trie<T> {
  claim is_permutation(result.pairs(), old pairs)

  pairs.sort_by(pair => pair.0[..])

  var nodes = List<Node>(), values = List<T>(), waiting = Deque<Branch>()
  whole = Branch { letter: ' ', start: 0, end: pairs.size, depth: 0, key: proof_only([]) }
  waiting.push_back(whole)
  spec var branches: [Branch] = [whole]
  while waiting.pop_front() is some(branch) {
    invariant identical(waiting.items(), branches[nodes.size..])
    invariant every each in branches { shares_key(each, pairs) }

    spec earlier_values = values
    spec earlier = branches
    first_value = u32(values.size)
    var at = branch.start
    while at < branch.end and pairs[at].0.size == branch.depth {
      invariant branch.start <= at <= branch.end and values.size == first_value + at - branch.start
      invariant earlier_values.is_prefix_of(values)
      invariant every i in branch.start..at {
        pairs[i].0.bytes == branch.key
          and identical(values[first_value + i - branch.start], pairs[i].1)
      }

      values.push(pairs[at].1)
      at += 1
    }

    // Nodes are numbered in the order in which they're queued.
    first_child = u32(nodes.size + 1 + waiting.size)
    spec first_longer = at
    while at < branch.end {
      invariant first_longer <= at <= branch.end and earlier.is_prefix_of(branches)
      invariant every id in first_child..branches.size { is_child(branches[id], branch) }
      invariant every i in first_longer..at { is_among(i, branches, first_child, branches.size) }

      child = child_from(pairs, branch, at)
      spec branches += [child]

      waiting.push_back(child)
      at = child.end
    }

    children_end = u32(nodes.size + 1 + waiting.size)

    nodes.push(Node {
      letter: branch.letter,
      first_child,
      children_end,
      first_value,
      values_end: u32(values.size),
    })
  }

  Trie { nodes, values, sorted_pairs: proof_only(pairs), branches: proof_only(branches) }
}

// Returns the branch of the pairs from `start` on that have the same next letter.
fn child_from<T: Owned + Copy>(pairs: [(Text, T)], parent: Branch, start: Size) -> Branch {
  proved require shares_key(parent, pairs) and parent.start <= start < parent.end
  claim shares_key(result, pairs) and is_child(result, parent)
  claim result.start == start and start < result.end <= parent.end

  letter = letter_at(pairs[start].0, parent.depth)
  var end = start + 1
  while end < parent.end and letter_at(pairs[end].0, parent.depth) == letter { end += 1 }

  depth = parent.depth + letter.utf8_size()
  Branch { letter, start, end, depth, key: proof_only(parent.key + encoded(letter)) }
}

fn letter_at(key: Str, at: Size) -> Char {
  claim at < key.size and key.bytes.starts_with(key.bytes[..at] + encoded(result))

  (letter, _) = key.bytes.decode_char(at) else panic("keys that end here sort first")
  letter
}

// Returns the values of the key that leads to `node`.
pub fn Trie.values_at(self, node: NodeId) -> [T] {
  proved require @has_node(node)
  claim never panics
  claim every value in result {
    any pair in @pairs() { pair.0.bytes == @key_of(node) and identical(pair.1, value) }
  }

  claim every at, pair in @pairs() {
    if @is_under(at, node) and pair.0.bytes == @key_of(node) {
      any value in result { identical(value, pair.1) }
    }
  }

  @values[@nodes[node].first_value..@nodes[node].values_end]
}

// Returns the first of the nodes that one more letter leads to, and the one after the last.
pub fn Trie.children_of(self, node: NodeId) -> (NodeId, NodeId) {
  proved require @has_node(node)
  claim never panics
  claim node < result.0 <= result.1 <= @node_count()
  claim every child in result.0..result.1 {
    @key_of(child) == @key_of(node) + encoded(@last_letter(child))
  }

  claim every at, pair in @pairs() {
    if @is_under(at, node) and pair.0.bytes != @key_of(node) {
      any child in result.0..result.1 { @is_under(at, child) }
    }
  }

  (@nodes[node].first_child, @nodes[node].children_end)
}

// Returns the letter that leads to a node from its parent.
pub fn Trie.letter_of(self, node: NodeId) -> Char {
  proved require @has_node(node)
  claim never panics
  claim result == @last_letter(node)

  @nodes[node].letter
}

// The pairs that it was made from, in some order.
pub spec fn Trie.pairs(self) -> [(Text, T)] { @sorted_pairs }

pub spec fn Trie.node_count(self) -> Int { @nodes.size }

pub spec fn Trie.has_node(self, node: Int) -> Bool { 0 <= node < @nodes.size }

// The letters that lead from the root to a node.
pub spec fn Trie.key_of(self, node: Int) -> [u8] {
  if @branches.get(node) is some(branch) { branch.key } else { [] }
}

pub spec fn Trie.last_letter(self, node: Int) -> Char {
  if @branches.get(node) is some(branch) { branch.letter } else { ' ' }
}

// The way to the pair at `at` in `pairs()` passes through the node, or ends there.
pub spec fn Trie.is_under(self, at: Int, node: Int) -> Bool {
  @branches.get(node) is some(branch) and branch.start <= at < branch.end
}

spec fn starts_at_root(branches: [Branch], count: Int) -> Bool {
  branches.first() is some(whole)
    and whole.start == 0
    and whole.end == count
    and whole.key.size == 0
}

spec fn shares_key<T: Exact>(branch: Branch, pairs: [(Text, T)]) -> Bool {
  branch.start <= branch.end <= pairs.size
    and branch.key.size == branch.depth
    and every i in branch.start..branch.end { pairs[i].0.bytes.starts_with(branch.key) }
}

// A node's values are those of its first few pairs, whose keys end there.
spec fn has_own_values<T: Exact>(
  node: Node,
  branch: Branch,
  values: [T],
  pairs: [(Text, T)],
) -> Bool {
  node.first_value <= node.values_end <= values.size
    and longer_start(node, branch) <= branch.end <= pairs.size
    and every i in branch.start..longer_start(node, branch) {
      pairs[i].0.bytes == branch.key
        and identical(values[node.first_value + i - branch.start], pairs[i].1)
    }
}

// The rest of its pairs are under its children.
spec fn has_own_children(node: Node, branch: Branch, branches: [Branch]) -> Bool {
  node.first_child <= node.children_end <= branches.size
    and (every id in node.first_child..node.children_end { is_child(branches[id], branch) })
    and every i in longer_start(node, branch)..branch.end {
      is_among(i, branches, node.first_child, node.children_end)
    }
}

spec fn longer_start(node: Node, branch: Branch) -> Int {
  branch.start + node.values_end - node.first_value
}

spec fn is_child(child: Branch, parent: Branch) -> Bool {
  child.key == parent.key + encoded(child.letter)
}

spec fn is_among(at: Int, branches: [Branch], first: Int, end: Int) -> Bool {
  0 <= first
    and end <= branches.size
    and any id in first..end { branches[id].start <= at < branches[id].end }
}
