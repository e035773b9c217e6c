// The log that's expected for a given input. Only claims use this.
//
// It depends on the whole input alone, and knows nothing of reads, automata or spans.
import ./automaton { Pattern }
import ./matching { could_grow, is_match }

pub spec data Rules { patterns: List<Pattern>, mask: List<u8>, max_tail: Int }

// A match has to be hidden, and so does a partial one that's too long to hold back.
pub spec fn Rules.must_hide(self, stretch: [u8]) -> Bool {
  is_match(@patterns, stretch)
    or stretch.size > max(@max_tail, 0) and could_grow(@patterns, stretch)
}

// Whether one stretch that has to be hidden covers all the bytes from `first` to `last`.
pub spec fn Rules.hides(self, input: [u8], first: Int, last: Int) -> Bool {
  any end in max(last + 1, 0)..=input.size {
    any start in 0..min(first + 1, end) { @must_hide(input[start..end]) }
  }
}

// What the first `size` bytes of the input become. A byte that isn't hidden is unchanged, and one
// that's hidden becomes a mask, unless it shares one with the byte before it.
pub spec fn Rules.log(self, input: [u8], size: Int) -> [u8] {
  if size <= 0 or size > input.size { return [] }

  at = size - 1
  before = @log(input, at)
  if not @hides(input, at, at) {
    before + [input[at]]
  } else if @hides(input, at - 1, at) {
    before
  } else {
    before + @mask
  }
}
