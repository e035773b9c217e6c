// What it means to mask some stretches of a stream. Only claims use this.
//
// It goes byte by byte, and takes the stretches as they were found, in any order and unmerged.
//
// `masked` looks like `Rules.log` in expected.stet, but they answer different questions, so keep
// both. `Rules.log` is the promise to the user, and works out from the input what has to be hidden.
// `masked` takes the stretches on trust, so the tail can be proved to write them rightly without
// knowing how they were found. `log_is_expected`, in src/proofs/masker.stet, shows that the two
// agree on the stretches that the masker finds.
import ../automaton { Pattern }
import ../colors { last_setting }
import ../spans { Span }
import ./adding { with_byte, with_setting, with_settings, with_text }

pub spec fn is_hidden(hidden: [Span], at: Int) -> Bool {
  any span in hidden { span.start <= at < span.end }
}

// Whether one stretch covers both this byte and the one before it, so that they share a mask.
pub spec fn is_joined(hidden: [Span], at: Int) -> Bool {
  any span in hidden { span.start < at < span.end }
}

// Where the mask over this byte starts.
pub spec fn mask_start(hidden: [Span], at: Int) -> Int {
  claim min(at, 0) <= result <= at

  if at > 0 and is_joined(hidden, at) { mask_start(hidden, at - 1) } else { at }
}

// What the first `size` bytes of the stream become.
pub spec fn masked(
  stream: [u8],
  hidden: [Span],
  patterns: [Pattern],
  mask: [u8],
  size: Int,
) -> [u8] {
  if size <= 0 or size > stream.size { return [] }

  at = size - 1
  before = masked(stream, hidden, patterns, mask, at)
  if not is_hidden(hidden, at) {
    with_byte(patterns, mask, before, stream[at])
  } else if is_joined(hidden, at) {
    with_setting(patterns, before, last_setting(stream[mask_start(hidden, at)..size]))
  } else {
    before + mask
  }
}

// Bytes that aren't hidden are added as text, once and in order.
pub proof fn plain_run(
  stream: [u8],
  hidden: [Span],
  patterns: [Pattern],
  mask: [u8],
  from: Int,
  to: Int,
) {
  require 0 <= from <= to <= stream.size
  require every at in from..to { not is_hidden(hidden, at) }
  claim masked(stream, hidden, patterns, mask, to)
    == with_text(patterns, mask, masked(stream, hidden, patterns, mask, from), stream[from..to])
  decreases to

  if from == to { return }
  plain_run(stream, hidden, patterns, mask, from, to - 1)
}

// After a mask has begun, the bytes that it covers add only their settings.
pub proof fn joined_run(
  stream: [u8],
  hidden: [Span],
  patterns: [Pattern],
  mask: [u8],
  from: Int,
  to: Int,
) {
  spec start = mask_start(hidden, from - 1)

  require 0 < from <= to <= stream.size
  require every at in from..to { is_joined(hidden, at) }

  claim mask_start(hidden, to - 1) == start
  claim masked(stream, hidden, patterns, mask, to) == with_settings(
    patterns,
    masked(stream, hidden, patterns, mask, from),
    stream[start..to],
    from - start,
  )

  decreases to

  if from == to { return }
  joined_run(stream, hidden, patterns, mask, from, to - 1)
}

// What the first bytes become doesn't depend on the later ones, or on whether those are hidden.
pub proof fn stays_masked(
  stream: [u8],
  hidden: [Span],
  longer: [u8],
  more: [Span],
  patterns: [Pattern],
  mask: [u8],
  size: Int,
) {
  require 0 <= size <= stream.size, stream.is_prefix_of(longer)
  require every at in 0..size {
    is_hidden(more, at) == is_hidden(hidden, at) and is_joined(more, at) == is_joined(hidden, at)
  }

  claim mask_start(more, size - 1) == mask_start(hidden, size - 1)
  claim masked(longer, more, patterns, mask, size) == masked(stream, hidden, patterns, mask, size)
  decreases size

  if size == 0 { return }
  stays_masked(stream, hidden, longer, more, patterns, mask, size - 1)
}
