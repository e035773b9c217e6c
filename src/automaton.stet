// An Aho-Corasick automaton, which watches for many patterns at once, a byte at a time.
//
// Each state stands for a prefix of some pattern. States are numbered breadth first, so that a
// state's children are neighbors and need no table of edges. That keeps the memory linear in the
// size of the patterns, whatever bytes they use.

pub type State = u32

// The state of the empty prefix. No pattern ends there, so it also ends each chain of links.
pub const root: State = 0

pub type PatternBytes = List<u8> where it.size > 0
pub data Pattern { bytes: PatternBytes, owner: u32 }

type Node {
  depth: u32,
  open_depth: u32 = 0,
  first_child: State = root,
  end_child: State = root,
  fallback: State = root,       // the longest proper suffix that's a state too
  longest_match: State = root,  // the longest suffix that's a whole pattern
  first_owner: u32 = 0,
  end_owner: u32 = 0,
}

pub type Automaton {
  nodes: List<Node>,
  labels: List<u8>,  // the last byte of each state's prefix
  owners: List<u32>,
  from_root: [State; 256],
  pub readonly longest: Size,  // the size of the longest pattern
}

pub fn Automaton.new(take patterns: List<Pattern>) -> Automaton {
  claim every pattern in old patterns { pattern.bytes.size <= result.longest }
  claim result.longest == 0 or any pattern in old patterns { pattern.bytes.size == result.longest }

  patterns.sort_by(pattern => pattern.bytes[..])
  var automaton = Automaton {
    nodes: [Node { depth: 0 }],
    labels: [0],
    owners: [],
    from_root: [root; 256],
    longest: patterns.map(pattern => pattern.bytes.size).max() else 0,
  }

  // For each state that's yet to be expanded, the range of the patterns that have its prefix.
  var waiting = Deque.of([(0, patterns.size)]), state = root
  while waiting.pop_front() is some((first, end)) {
    automaton.expand(state, patterns[first..end], (from, to) => {
      waiting.push_back((first + from, first + to))
    })

    state += 1
  }

  automaton
}

// Completes a state, given the sorted patterns that have its prefix, and reports the range of them
// that belongs to each new child. Every shallower state has to be complete already.
fn Automaton.expand(edit self, state: State, patterns: [Pattern], on_child: fn(Int, Int)) {
  var node = @nodes[state], at = 0
  node.first_owner = u32(@owners.size)
  while at < patterns.size and patterns[at].bytes.size == node.depth {
    @owners.push(patterns[at].owner)
    at += 1
  }

  node.end_owner = u32(@owners.size)
  node.longest_match = if at > 0 { state } else { @nodes[node.fallback].longest_match }
  node.open_depth = if at < patterns.size { node.depth } else { @nodes[node.fallback].open_depth }

  node.first_child = u32(@nodes.size)
  while at < patterns.size {
    first = at
    label = patterns[at].bytes[node.depth]
    while at < patterns.size and patterns[at].bytes[node.depth] == label { at += 1 }

    if state == root { @from_root[label] = u32(@nodes.size) }
    fallback = if state == root { root } else { @next(node.fallback, label) }
    @nodes.push(Node { depth: node.depth + 1, fallback })
    @labels.push(label)
    on_child(first, at)
  }

  node.end_child = u32(@nodes.size)
  @nodes[state] = node
}

pub fn Automaton.next(self, from: State, byte: u8) -> State {
  var state = from
  while state != root {
    node = @nodes[state]
    if @labels[node.first_child..node.end_child].find(byte) is some(index) {
      return node.first_child + u32(index)
    }

    state = node.fallback
  }

  @from_root[byte]
}

// How many of the latest bytes could still grow into a match.
pub fn Automaton.open_depth(self, state: State) -> Int { @nodes[state].open_depth }

// Calls `found` with the size and the owner of each pattern that ends here, longest first.
pub fn Automaton.each_match(self, state: State, found: fn(Int, u32)) {
  var matched = @nodes[state].longest_match
  while matched != root {
    node = @nodes[matched]
    for owner in @owners[node.first_owner..node.end_owner] { found(node.depth, owner) }
    matched = @nodes[node.fallback].longest_match
  }
}

// Whether any pattern occurs in the text.
pub fn Automaton.occurs_in(self, text: [u8]) -> Bool {
  var state = root
  for byte in text {
    state = @next(state, byte)
    if @nodes[state].longest_match != root { return true }
  }

  false
}
