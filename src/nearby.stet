// Finds the words that the rules build near a typed one. It grows them letter by letter through the
// grammar, and gives up on each as soon as it has strayed too far.

import ./distance { Cost, Progress, Typed }
import ./grammar { Grammar, State, is_state }
import ./rulebook { Standard }
import ./trie { NodeId }

// One way to read the letters so far: some whole pieces, and then a part of the next.
type Thread { state: State, node: NodeId }

spec fn Thread.is_in(self, grammar: Grammar) -> Bool {
  is_state(grammar.book, @state) and grammar.pieces_after(@state).has_node(@node)
}

spec fn are_in(threads: [Thread], grammar: Grammar) -> Bool {
  every thread in threads { thread.is_in(grammar) }
}

fn Thread.ends_word(self, grammar: Grammar) -> Bool {
  proved require @is_in(grammar)

  @node == trie.root and grammar.finished_class(@state) is not none
}

// A candidate that's still to be tried. It's the first `kept` bytes of the one that was being tried
// when it was added, and then a letter.
type Branch {
  kept: Size,
  letter: Char?,
  progress: Progress,
  threads: List<Thread>,
  // The steps that went on finding the pieces of the letters that it keeps.
  work: Int = 0,
}

// Each branch keeps whole letters of the candidate, and no fewer than those that wait behind it.
spec fn can_wait(branches: [Branch], candidate: Str, grammar: Grammar, typed: Typed) -> Bool {
  every at, branch in branches {
    are_in(branch.threads, grammar)
      and branch.threads.size > 0
      and typed.is_near(branch.progress)
      and candidate.bytes.is_boundary(branch.kept)
      and every behind in 0..at { branches[behind].kept <= branch.kept }
  }
}

// Calls `visit` once with each word, as it's listed, that today's rules build within `edits` edits.
// Takes the work that it does from `steps`, and returns false if they run out first.
pub fn each_nearby(
  grammar: Grammar,
  typed: Typed,
  edits: Int,
  edit steps: Int,
  visit: fn(Str, Cost),
) -> Bool {
  proved require 0 <= edits <= distance.max_edits

  steps_per_letter = 1 + grammar.book.capitals.size / comparisons_per_step
  first = Thread { state: :start, node: trie.root }
  var branches: List<Branch> = [
    Branch { kept: 0, letter: none, progress: typed.start(), threads: [first] },
  ]
  var candidate = "", moves = List<(Char, Thread)>()
  while branches.pop() is some(branch) {
    invariant can_wait(branches, candidate, grammar, typed)
    invariant steps <= old steps and every each in branches { 0 <= each.work <= old steps - steps }
    decreases max(steps, 0)

    if steps <= 0 { return false }
    allowed = steps
    candidate.truncate(branch.kept)
    if branch.letter is some(letter) { candidate.push_char(letter) }

    threads = with_pieces_ended(grammar, branch.threads, edit steps)
    work = branch.work + (allowed - steps)
    if typed.total(branch.progress) is some(cost)
        and distance.edit_count(cost) <= edits
        and not candidate.is_empty()
        and threads.any(thread => thread.ends_word(grammar)) {
      visit(candidate, cost)

      // The visitor analyzes the word, which finds its pieces again.
      spend(edit steps, max(candidate.size, branch.progress.size))
      spend(edit steps, work)
    }

    next_letters = typed.next_letters(branch.progress, edits)
    moves.clear()
    for thread in threads {
      invariant 0 <= steps <= allowed and 0 <= work <= old steps - steps
      invariant every move in moves { move.1.is_in(grammar) }

      pieces = grammar.pieces_after(thread.state)
      (first_child, end) = pieces.children_of(thread.node)
      spend(edit steps, Int(end - first_child).saturating_mul(steps_per_letter))
      for node in first_child..end {
        invariant every move in moves { move.1.is_in(grammar) }

        letter = pieces.letter_of(node)
        if typed.is_worth_trying(letter, branch.progress, next_letters) {
          moves.push((letter, Thread { state: thread.state, node }))
        }
      }
    }

    spend(edit steps, threads.size)
    moves.sort_by(move => move.0)
    first_new = branches.size
    for group in moves.chunks_by(move => move.0) {
      invariant first_new <= branches.size and can_wait(branches, candidate, grammar, typed)
      invariant 0 <= steps < allowed and 0 <= work <= old steps - steps
      invariant every each in branches { 0 <= each.work <= old steps - steps }
      invariant every sibling in branches[first_new..] { sibling.kept == candidate.size }

      letter = group[0].0
      progress = typed.advance(branch.progress, letter)

      // A capital of several letters takes a step for each further one.
      spend(edit steps, max(progress.size - branch.progress.size - 1, 0))
      if progress.can_end_within(edits) {
        branches.push(Branch {
          kept: candidate.size,
          letter,
          progress,
          threads: group.map(move => move.1),
          work,
        })
      }
    }

    put_closest_first(edit branches[first_new..])
  }

  true
}

fn spend(edit steps: Int, work: Int) {
  proved require steps >= 0 and work >= 0

  steps = max(steps - work, 0)
}

// Branches are taken from the end, so this makes the closest wait until its siblings are done. It
// may run on to the word's end, and if it went first, the siblings at each of its letters would all
// be waiting at once. A tie goes to the later letter, since a capital tends to begin a name, which
// soon ends.
fn put_closest_first(edit siblings: [Branch]) {
  claim is_permutation(siblings, old siblings)
  claim never panics

  var closest = 0
  for at in 1..siblings.size {
    if siblings[at].progress.least_cost() <= siblings[closest].progress.least_cost() {
      closest = at
    }
  }

  if closest > 0 { siblings.swap(0, closest) }
}

// Comparing two threads, or a letter with a `capital` line, is this much quicker than trying a
// letter.
const comparisons_per_step = 8

// Adds a thread for each piece that ends here. Those are followed too, as a piece may be empty.
fn with_pieces_ended(
  grammar: Grammar,
  take threads: List<Thread>,
  edit steps: Int,
) -> List<Thread> {
  proved require are_in(threads, grammar) and steps >= 0
  claim 0 <= steps <= old steps
  claim are_in(result, grammar) and result.size >= old threads.size
  claim never panics
  claim terminates

  today = Standard { edition: grammar.book.current_edition() }
  var at = 0
  while at < threads.size {
    // Each thread is still at a node of its own trie, and steps are only ever spent.
    invariant are_in(threads, grammar) and 0 <= at and 0 <= steps <= old steps

    // No thread is added twice, which is why the list can't grow for ever. The proof needs just
    // some bound on it, and takes the most items that any list can have.
    invariant has_no_repeats(threads, old threads.size)
    decreases Size.max_items() - at

    thread = threads[at]
    for entry in grammar.pieces_after(thread.state).values_at(thread.node) {
      invariant are_in(threads, grammar) and has_no_repeats(threads, old threads.size)

      spend(edit steps, 1)
      state = grammar.follow(thread.state, entry, today) else continue
      spend(edit steps, grammar.forms_to_weigh(thread.state, entry))
      spend(edit steps, threads.size / comparisons_per_step)
      threads.push_unique(Thread { state, node: trie.root })
    }

    at += 1
  }

  threads
}

spec fn has_no_repeats(threads: [Thread], first_added: Int) -> Bool {
  0 <= first_added <= threads.size and every at in first_added..threads.size {
    every earlier in 0..at { threads[earlier] != threads[at] }
  }
}
