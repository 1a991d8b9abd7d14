// Finds the words that the rules build near a typed one. It grows them letter by letter through the
// grammar, and gives up on each as soon as it has strayed too far.

import ./distance { Cost, Progress, Typed }
import ./grammar { Grammar, State, is_state }
import ./trie { NodeId }

// One way to read the letters so far: some whole pieces, and then a part of the next.
type Thread { state: State, node: NodeId }

spec fn Thread.is_in(self, grammar: Grammar) -> Bool {
  is_state(grammar.book, @state) and grammar.pieces_after(@state).has_node(@node)
}

spec fn are_in(threads: [Thread], grammar: Grammar) -> Bool {
  every thread in threads { thread.is_in(grammar) }
}

fn Thread.ends_word(self, grammar: Grammar) -> Bool {
  proved require @is_in(grammar)

  @node == trie.root and grammar.finished_class(@state) is not none
}

// A candidate that's still to be tried. It's the first `kept` bytes of the one that was being tried
// when it was added, and then a letter.
type Branch { kept: Size, letter: Char?, progress: Progress, threads: List<Thread> }

// Calls `visit` once with each word, as it's listed, that today's rules build within `edits` edits.
// Takes the work that it does from `steps`, and returns false if they run out first.
pub fn each_nearby(
  grammar: Grammar,
  typed: Typed,
  edits: Int,
  edit steps: Int,
  visit: fn(Str, Cost),
) -> Bool {
  first = Thread { state: :start, node: trie.root }
  var branches: List<Branch> = [
    Branch { kept: 0, letter: none, progress: typed.start(), threads: [first] },
  ]
  var candidate = "", moves = List<(Char, Thread)>()
  while branches.pop() is some(branch) {
    invariant every each in branches { are_in(each.threads, grammar) }

    if steps <= 0 { return false }
    candidate.truncate(branch.kept)
    if branch.letter is some(letter) { candidate.push_char(letter) }

    threads = with_pieces_ended(grammar, branch.threads)
    if typed.total(branch.progress) is some(cost)
        and distance.edit_count(cost) <= edits
        and not candidate.is_empty()
        and threads.any(thread => thread.ends_word(grammar)) {
      visit(candidate, cost)
      steps -= candidate.size
    }

    next_letters = typed.next_letters(branch.progress, edits)
    moves.clear()
    for thread in threads {
      invariant every move in moves { move.1.is_in(grammar) }

      pieces = grammar.pieces_after(thread.state)
      (first_child, end) = pieces.children_of(thread.node)
      for node in first_child..end {
        invariant every move in moves { move.1.is_in(grammar) }

        steps -= 1
        letter = pieces.letter_of(node)
        if next_letters.has(letter) { moves.push((letter, Thread { state: thread.state, node })) }
      }
    }

    steps -= threads.size
    moves.sort_by(move => move.0)
    first_new = branches.size
    for group in moves.chunks_by(move => move.0) {
      invariant first_new <= branches.size
        and every each in branches { are_in(each.threads, grammar) }

      letter = group[0].0
      progress = typed.advance(branch.progress, letter)
      if progress.can_end_within(edits) {
        branches.push(Branch {
          kept: candidate.size,
          letter,
          progress,
          threads: group.map(move => move.1),
        })
      }
    }

    put_closest_first(edit branches[first_new..])
  }

  true
}

// Branches are taken from the end, so this makes the closest wait until its siblings are done. It
// may run on to the word's end, and if it went first, the siblings at each of its letters would all
// be waiting at once. A tie goes to the later letter, since a capital tends to begin a name, which
// soon ends.
fn put_closest_first(edit siblings: [Branch]) {
  var closest = 0
  for at in 1..siblings.size {
    if siblings[at].progress.least_cost() <= siblings[closest].progress.least_cost() {
      closest = at
    }
  }

  if closest > 0 { siblings.swap(0, closest) }
}

// Adds a thread for each piece that ends here. Those are followed too, as a piece may be empty.
fn with_pieces_ended(grammar: Grammar, take threads: List<Thread>) -> List<Thread> {
  proved require are_in(threads, grammar)
  claim are_in(result, grammar)

  var at = 0
  while at < threads.size {
    invariant are_in(threads, grammar)

    thread = threads[at]
    for entry in grammar.pieces_after(thread.state).values_at(thread.node) {
      invariant are_in(threads, grammar)

      state = grammar.follow(thread.state, entry, grammar.book.current_edition()) else continue
      threads.push_unique(Thread { state, node: trie.root })
    }

    at += 1
  }

  threads
}
