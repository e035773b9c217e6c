// What a match is. Only claims use this.
import ../automaton { Pattern }
import ../noise { reading }
import ./suffixes { fits }

// A stretch of the stream is a match if it's a pattern, with noise inside it but none around it.
pub spec fn is_match(patterns: [Pattern], stretch: [u8]) -> Bool {
  seen = reading(stretch)
  fits(patterns, :whole, seen.kept) and not seen.starts_with_noise and not seen.ends_with_noise
}

// Whether it's the start of a longer pattern, or would be once its last color code was finished.
pub spec fn could_grow(patterns: [Pattern], stretch: [u8]) -> Bool {
  seen = reading(stretch)
  stretch.size == 0
    or not seen.starts_with_noise
      and (fits(patterns, :open, seen.kept)
        or seen.firm().size > 0 and fits(patterns, :open, seen.firm()))
}

// A stretch that couldn't grow never becomes a match, and never can grow again.
pub proof fn has_grown(patterns: [Pattern], stretch: [u8], size: Int) {
  require 0 <= size < stretch.size, is_match(patterns, stretch) or could_grow(patterns, stretch)
  claim could_grow(patterns, stretch[..size])
  decreases stretch.size

  shorter = stretch[..stretch.size - 1]
  if size < shorter.size { has_grown(patterns, shorter, size) }
}
