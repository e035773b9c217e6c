// An Aho-Corasick automaton, which watches for many patterns at once, a byte at a time.
//
// Each state stands for a prefix of some pattern. States are numbered breadth first, so that a
// state's children are neighbors and need no table of edges. That keeps the memory linear in the
// size of the patterns, whatever bytes they use.
part proofs/automaton

import ./spec/suffixes { fits, longest_end }

pub type State = u32

// The state of the empty prefix. No pattern ends there, so it also ends each chain of links.
pub const root: State = 0

pub type PatternBytes = List<u8> where it.size > 0
pub data Pattern { bytes: PatternBytes, owner: u32 }

type Node {
  depth: u32,
  open_depth: u32 = 0,
  first_child: State = root,
  end_child: State = root,
  fallback: State = root,       // the longest proper suffix that's a state too
  longest_match: State = root,  // the longest suffix that's a whole pattern
  first_owner: u32 = 0,
  end_owner: u32 = 0,
}

pub type Automaton {
  nodes: List<Node>,
  labels: List<u8>,  // the last byte of each state's prefix
  owners: List<u32>,
  from_root: [State; 256],
  pub readonly longest: Size,  // the size of the longest pattern
  pub readonly patterns: ProofOnly<List<Pattern>>,
  prefixes: ProofOnly<List<List<u8>>> = proof_only([[]]),
}

// Whether it's finished. Only `new` handles one that isn't.
pub spec fn Automaton.is_built(self) -> Bool {
  opaque
  @is_built_below(@nodes.size) and every pattern in @patterns { pattern.bytes.size <= @longest }
}

pub spec fn Automaton.prefix(self, state: State) -> [u8] {
  if state < @prefixes.size { @prefixes[state] } else { [] }
}

pub fn Automaton.new(take patterns: List<Pattern>) -> Automaton {
  claim every pattern in old patterns { pattern.bytes.size <= result.longest }
  claim result.longest == 0 or any pattern in old patterns { pattern.bytes.size == result.longest }
  claim result.patterns == old patterns and result.is_built()

  patterns.sort_by(pattern => pattern.bytes[..])
  var automaton = Automaton {
    nodes: [Node { depth: 0 }],
    labels: [0],
    owners: [],
    from_root: [root; 256],
    longest: patterns.map(pattern => pattern.bytes.size).max() else 0,
    patterns: proof_only(old patterns),
  }

  prove is_sorted_copy(patterns, automaton.patterns)

  // For each state that's yet to be expanded, the range of the patterns that have its prefix.
  var waiting = Deque.of([(0, patterns.size)]), state = root
  while waiting.pop_front() is some((first, end)) {
    invariant automaton.is_waiting(state, waiting.items(), patterns)

    automaton.expand(state, patterns, first, end, edit waiting)
    state += 1
  }

  automaton
}

// Completes a state, given the range of the sorted patterns that have its prefix, and adds the
// range of each new child to those that are waiting. Every earlier state has to be complete.
fn Automaton.expand(
  edit self,
  state: State,
  sorted: [Pattern],
  first: Int,
  end: Int,
  edit waiting: Deque<(Int, Int)>,
) {
  proved require @is_built_below(state)
    and state < @nodes.size
    and is_sorted_copy(sorted, @patterns)
  proved require is_range(sorted, first, end, @prefixes[state])
    and @is_waiting(state + 1, waiting.items(), sorted)
  proved require state > 0 or @nodes.size == 1 and every byte in 0..256 { @from_root[byte] == root }
  claim @is_built_below(state + 1) and @is_waiting(state + 1, waiting.items(), sorted)

  spec prefix = @prefixes[state]
  var node = @nodes[state], at = first
  proof range_is_in_order(sorted, @patterns, first, end, prefix, node.depth)
  node.first_owner = u32(@owners.size)
  while at < end and sorted[at].bytes.size == node.depth {
    invariant first <= at <= end and @owners.size == node.first_owner + at - first
    invariant every i in first..at { sorted[i].bytes.size == node.depth }

    @owners.push(sorted[at].owner)
    at += 1
  }

  prove (at > first) == fits(@patterns, :whole, prefix)
  prove (at < end) == fits(@patterns, :open, prefix)
  proof suffixes.begun_is_enough(@patterns, :whole, prefix[min(1, prefix.size)..])
  node.end_owner = u32(@owners.size)
  node.longest_match = if at > first { state } else { @nodes[node.fallback].longest_match }
  node.open_depth = if at < end { node.depth } else { @nodes[node.fallback].open_depth }
  prove @stands_for(node.longest_match, longest_end(@patterns, :whole, prefix))
  prove node.open_depth == longest_end(@patterns, :open, prefix).size

  node.first_child = u32(@nodes.size)
  while at < end {
    invariant first <= at <= end
      and (old @nodes).is_prefix_of(@nodes)
      and (old @prefixes).is_prefix_of(@prefixes)
    invariant every i in first..at {
      @has_child_for(prefix, node.first_child, @nodes.size, sorted[i].bytes)
    }

    invariant at == end
      or sorted[at].bytes.size > node.depth and every i in first..at {
        byte_or_end(sorted[i], node.depth) < sorted[at].bytes[node.depth]
      }

    invariant state > 0 or @is_root_table_so_far()

    from = at
    label = sorted[at].bytes[node.depth]
    while at < end and sorted[at].bytes[node.depth] == label {
      invariant from <= at <= end
        and every i in from..at { byte_or_end(sorted[i], node.depth) == label }

      at += 1
    }

    prove is_range(sorted, from, at, prefix + [label])
    prove fits(@patterns, :begun, prefix + [label])
    @add_child(state, label)
    waiting.push_back((from, at))
  }

  node.end_child = u32(@nodes.size)
  prove every pattern in @patterns {
    @has_child_for(prefix, node.first_child, node.end_child, pattern.bytes)
  }

  prove state > 0 or every byte in 0..256 { @stands_for(@from_root[byte], @begun([u8(byte)])) }
  @nodes[state] = node
  prove @is_complete(state)
}

fn Automaton.add_child(edit self, parent: State, label: u8) {
  proved require @is_built_below(parent) and parent < @nodes.size
  proved require fits(@patterns, :begun, @prefixes[parent] + [label])
  claim @is_built_below(parent)
  claim (old @nodes).is_prefix_of(@nodes) and @labels == old @labels + [label]
  claim @prefixes == old @prefixes + [old @prefixes[parent] + [label]]
  claim if parent == root and (old self).is_root_table_so_far() { @is_root_table_so_far() }

  node = @nodes[parent]
  fallback = if parent == root { root } else { @next(node.fallback, label) }
  if parent == root {
    @from_root[label] = u32(@nodes.size)
  } else {
    proof falls_back(@patterns, @prefixes[parent], label)
  }

  @nodes.push(Node { depth: node.depth + 1, fallback })
  @labels.push(label)
  @prefixes = proof_only(@prefixes + [@prefixes[parent] + [label]])
}

pub fn Automaton.next(self, from: State, byte: u8) -> State {
  proved require @is_built() or @is_built_below(from + 1)
  claim @stands_for(result, longest_end(@patterns, :begun, @prefix(from) + [byte]))

  var state = from
  while state != root {
    invariant state <= from and @begun(@prefix(state) + [byte]) == @begun(@prefix(from) + [byte])

    node = @nodes[state]
    prove @is_linked(state) and @is_complete(state)
    if @labels[node.first_child..node.end_child].find(byte) is some(index) {
      return node.first_child + u32(index)
    }

    prove not fits(@patterns, :begun, @prefixes[state] + [byte])
    proof falls_back(@patterns, @prefixes[state], byte)
    state = node.fallback
  }

  @from_root[byte]
}

// How many of the latest bytes could still grow into a match.
pub fn Automaton.open_depth(self, state: State) -> Int {
  proved require @is_built()
  claim result == longest_end(@patterns, :open, @prefix(state)).size and result <= @longest

  @nodes[state].open_depth
}

// The state of the longest pattern that ends here, or the root if none does.
pub fn Automaton.longest_match(self, state: State) -> State {
  proved require @is_built()
  claim @prefix(result) == longest_end(@patterns, :whole, @prefix(state))
  claim (result == root) == (@prefix(result).size == 0)

  @nodes[state].longest_match
}

// Given the state of a match, the same for the patterns that are shorter.
pub fn Automaton.shorter_match(self, matched: State) -> State {
  proved require @is_built() and @prefix(matched).size > 0
  claim @prefix(result) == longest_end(@patterns, :whole, @prefix(matched)[1..])
  claim (result == root) == (@prefix(result).size == 0)

  proof suffixes.begun_is_enough(@patterns, :whole, @prefix(matched)[1..])
  @longest_match(@nodes[matched].fallback)
}

pub fn Automaton.size_of(self, matched: State) -> Int {
  proved require @is_built()
  claim result == @prefix(matched).size and result <= @longest

  @nodes[matched].depth
}

pub fn Automaton.owners_of(self, matched: State) -> [u32] {
  proved require @is_built()
  claim if fits(@patterns, :whole, @prefix(matched)) { result.size > 0 }

  node = @nodes[matched]
  @owners[node.first_owner..node.end_owner]
}

// Whether any pattern occurs in the text.
pub fn Automaton.occurs_in(self, text: [u8]) -> Bool {
  proved require @is_built()
  claim result == suffixes.has_pattern(@patterns, text)

  var state = root
  proof suffixes.ends_somewhere(@patterns, text)
  for at, byte in text {
    invariant @prefix(state) == @begun(text[..at])
    invariant every end in 1..=at { longest_end(@patterns, :whole, text[..end]).size == 0 }

    state = @next(state, byte)
    proof suffixes.begun_goes_on(@patterns, text[..at], byte)
    proof suffixes.begun_is_enough(@patterns, :whole, text[..at + 1])
    if @longest_match(state) != root { return true }
  }

  false
}
