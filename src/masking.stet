// What it means to mask some stretches of a stream. Only claims use this.
//
// It goes byte by byte, and takes the stretches as they were found, in any order and unmerged.
import ./spans { Span }

pub spec fn is_hidden(hidden: [Span], at: Int) -> Bool {
  any span in hidden { span.start <= at < span.end }
}

// Whether one stretch covers both this byte and the one before it, so that they share a mask.
pub spec fn is_joined(hidden: [Span], at: Int) -> Bool {
  any span in hidden { span.start < at < span.end }
}

// What the first `size` bytes of the stream become.
pub spec fn masked(stream: [u8], hidden: [Span], mask: [u8], size: Int) -> [u8] {
  if size <= 0 or size > stream.size { return [] }

  at = size - 1
  before = masked(stream, hidden, mask, at)
  if not is_hidden(hidden, at) {
    before + [stream[at]]
  } else if is_joined(hidden, at) {
    before
  } else {
    before + mask
  }
}

// Bytes that aren't hidden come out once, in order.
pub proof fn plain_run(stream: [u8], hidden: [Span], mask: [u8], from: Int, to: Int) {
  require 0 <= from <= to <= stream.size
  require every at in from..to { not is_hidden(hidden, at) }
  claim masked(stream, hidden, mask, to) == masked(stream, hidden, mask, from) + stream[from..to]
}

// After a mask has begun, the bytes that it covers add nothing.
pub proof fn joined_run(stream: [u8], hidden: [Span], mask: [u8], from: Int, to: Int) {
  require 0 <= from <= to <= stream.size
  require every at in from..to { is_joined(hidden, at) }
  claim masked(stream, hidden, mask, to) == masked(stream, hidden, mask, from)
}
