// What each part of the automaton holds, in terms of the prefixes that its states stand for.
part of automaton

// Every state is linked, and those below `count` are complete.
spec fn Automaton.is_built_below(self, count: Int) -> Bool {
  @nodes.size > 0
    and @labels.size == @nodes.size
    and @prefixes.size == @nodes.size
    and (every state in 0..@nodes.size { @is_linked(state) })
    and (every state in 0..min(count, @nodes.size) { @is_complete(state) })
    and (count <= 0 or every byte in 0..256 { @stands_for(@from_root[byte], @begun([u8(byte)])) })
}

spec fn Automaton.begun(self, text: [u8]) -> [u8] { longest_end(@patterns, :begun, text) }

spec fn Automaton.stands_for(self, state: Int, prefix: [u8]) -> Bool {
  0 <= state < @prefixes.size and @prefixes[state] == prefix
}

// What's known of a state as soon as it's made.
spec fn Automaton.is_linked(self, state: Int) -> Bool {
  require 0 <= state < @nodes.size, @prefixes.size == @nodes.size

  node = @nodes[state]
  prefix = @prefixes[state]
  node.depth == prefix.size
    and if state == root {
      prefix.size == 0
        and node.fallback == root
        and node.longest_match == root
        and node.open_depth == 0
    } else {
      prefix.size > 0
        and fits(@patterns, :begun, prefix)
        and node.fallback < state
        and @stands_for(node.fallback, @begun(prefix[1..]))
    }
}

// What's known of a state once it has been expanded.
spec fn Automaton.is_complete(self, state: Int) -> Bool {
  require 0 <= state < @nodes.size, @prefixes.size == @nodes.size, @labels.size == @nodes.size

  node = @nodes[state]
  prefix = @prefixes[state]
  node.open_depth == longest_end(@patterns, :open, prefix).size
    and @stands_for(node.longest_match, longest_end(@patterns, :whole, prefix))
    and (node.first_owner < node.end_owner or not fits(@patterns, :whole, prefix))
    and @are_children(prefix, node.first_child, node.end_child)
    and every pattern in @patterns {
      @has_child_for(prefix, node.first_child, node.end_child, pattern.bytes)
    }
}

spec fn Automaton.are_children(self, prefix: [u8], first: Int, end: Int) -> Bool {
  0 < first <= end <= @labels.size
    and every child in first..end { @stands_for(child, prefix + [@labels[child]]) }
}

// If the pattern goes on from the prefix, one of these states has its next byte.
spec fn Automaton.has_child_for(self, prefix: [u8], first: Int, end: Int, pattern: [u8]) -> Bool {
  not prefix.is_prefix_of(pattern)
    or pattern.size == prefix.size
    or any child in max(first, 0)..min(end, @labels.size) { @labels[child] == pattern[prefix.size] }
}

// While the root is expanded, its table has just the children that are made.
spec fn Automaton.is_root_table_so_far(self) -> Bool {
  (every child in 1..@labels.size { @from_root[@labels[child]] != root }) and every byte in 0..256 {
    @from_root[byte] == root or @stands_for(@from_root[byte], [u8(byte)])
  }
}

// Whether these are the ranges of all the states from this one on.
spec fn Automaton.is_waiting(self, from: Int, ranges: [(Int, Int)], sorted: [Pattern]) -> Bool {
  0 <= from
    and from + ranges.size == @prefixes.size
    and every k, range in ranges { is_range(sorted, range.0, range.1, @prefixes[from + k]) }
}

spec fn is_sorted_copy(sorted: [Pattern], patterns: [Pattern]) -> Bool {
  (every pattern in sorted { patterns.has(pattern) })
    and (every pattern in patterns { sorted.has(pattern) })
    and every j in 0..sorted.size {
      every i in 0..j { not sorted[j].bytes.less(sorted[i].bytes) }
    }
}

// Whether these are just the patterns that have the prefix.
spec fn is_range(sorted: [Pattern], first: Int, end: Int, prefix: [u8]) -> Bool {
  0 <= first <= end <= sorted.size
    and every i in 0..sorted.size { (first <= i < end) == prefix.is_prefix_of(sorted[i].bytes) }
}

spec fn byte_or_end(pattern: Pattern, at: Size) -> Int {
  if at < pattern.bytes.size { Int(pattern.bytes[at]) } else { -1 }
}

// The patterns that end with a prefix come first, and the others in the order of their next bytes.
proof fn range_is_in_order(
  sorted: [Pattern],
  patterns: [Pattern],
  first: Int,
  end: Int,
  prefix: [u8],
  depth: u32,
) {
  require is_sorted_copy(sorted, patterns),
    is_range(sorted, first, end, prefix),
    depth == prefix.size
  claim every j in first..end {
    every i in first..j {
      byte_or_end(sorted[i], depth) <= byte_or_end(sorted[j], depth)
    }
  }
}

// A child's fallback is one step on from its parent's.
proof fn falls_back(patterns: [Pattern], prefix: [u8], byte: u8) {
  require prefix.size > 0
  claim longest_end(patterns, :begun, longest_end(patterns, :begun, prefix[1..]) + [byte])
    == longest_end(patterns, :begun, (prefix + [byte])[1..])
}
