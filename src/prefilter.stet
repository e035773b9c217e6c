// A quick test of where a match might start, so that most of a log never reaches the automaton.
//
// It looks up the first few bytes at each position in a hash table of the patterns' prefixes.
// Unlike the automaton's steps, those lookups don't depend on each other, so they run side by side.
// It may flag a position where nothing starts, but must never miss one.
part proofs/prefilter

import cpu/simd
import ./automaton { Pattern }
import ./noise

const window_size = 4
const block_size = 64

pub type Prefilter {
  width: Int where 1 <= it <= window_size,  // no more than the shortest pattern's size
  key_mask: u32,  // keeps that many bytes of a window
  shift: Int where 0 <= it < 32,  // takes a hash down to an index
  slots: List<u32>,  // a bit for each slot, which is set if a prefix hashes to it
}

pub fn Prefilter.new(patterns: [Pattern]) -> Prefilter {
  claim every pattern in patterns { result.watches_for(pattern.bytes) }

  var width = window_size
  for i, pattern in patterns {
    invariant 1 <= width <= window_size and every j in 0..i { width <= patterns[j].bytes.size }

    width = min(width, pattern.bytes.size)
  }

  // Few slots should be set, but past 1 MB, the cache misses cost more than the false flags do.
  index_bits = (u64(patterns.size).bit_width() + 9).clamp(16, 23)
  var filter = Prefilter {
    width,
    key_mask: u32((1 << (8 * width)) - 1),
    shift: 32 - index_bits,
    slots: List.filled((1 << index_bits) / 32, u32(0)),
  }

  // Noise may come after any byte, so the shorter prefixes go in too.
  for i, pattern in patterns {
    for size in 1..width + 1 {
      invariant every j in 0..i { filter.watches_for(patterns[j].bytes) }
      invariant every shorter in 1..size { filter.passes(padded(pattern.bytes, shorter)) }

      window = u32(pattern.bytes[..size].load_le64_padded())
      prove window == padded(pattern.bytes, size)
      filter.add(window)
    }
  }

  filter
}

fn Prefilter.add(edit self, window: u32) {
  claim @passes(window)
  claim every other: u32 {
    if (old self).passes(other) { @passes(other) }
  }

  slot = @slot_of(window)
  @slots[slot >> 5] |= u32(1) << (slot & 31)
}

// Whether the table has each of the pattern's prefixes, up to the width.
pub spec fn Prefilter.watches_for(self, pattern: [u8]) -> Bool {
  @width <= pattern.size
    and @key_mask == (1 << (8 * @width)) - 1
    and every size in 1..=@width { @passes(padded(pattern, size)) }
}

// Whether the text from `at` agrees with the pattern until one of them ends, or noise may begin.
pub spec fn may_start(text: [u8], at: Int, pattern: [u8]) -> Bool {
  0 <= at and any size in 1..=pattern.size {
    appears_at(text, pattern[..size], at)
      and (size == pattern.size or at + size == text.size or noise.can_begin_with(text[at + size]))
  }
}

// Sets a flag for each byte of the text: 1 if a match might start there, and 0 if none can.
pub simd fn Prefilter.flag(self, text: [u8], edit flags: [u8]) {
  require flags.size == text.size
  claim every pattern: Pattern {
    every at in 0..text.size {
      if @watches_for(pattern.bytes) and may_start(text, at, pattern.bytes) { flags[at] == 1 }
    }
  }

  simd.enable_gathers()
  var at: Size = 0
  while at + block_size + window_size <= text.size {
    invariant every k in 0..at { flags[k] == 1 or @rules_out(text, k) }

    block = text[at..at + block_size + window_size]
    var slots = [u32(0); block_size], words = [u32(0); block_size]
    for k in 0..block_size { slots[k] = @slot_of(window_at(block, k)) }
    for k in 0..block_size { words[k] = @slots[slots[k] >> 5] }
    for k in 0..block_size { flags[at + k] = bit_of(words[k], slots[k]) }
    at += block_size
  }

  // The last few windows reach into the next read, so those positions can't be ruled out.
  for k in at..text.size {
    flags[k] = if k + window_size <= text.size { @flag_at(text, k) } else { 1 }
  }

  prove every pattern: Pattern {
    every k in 0..text.size {
      if @watches_for(pattern.bytes) and may_start(text, k, pattern.bytes) { flags[k] == 1 }
    }
  } by {
    misses_nothing(self, text, k, pattern.bytes)
  }
}

inline fn Prefilter.flag_at(self, text: [u8], at: Size) -> u8 {
  require at + window_size <= text.size

  slot = @slot_of(window_at(text, at))
  bit_of(@slots[slot >> 5], slot)
}

inline fn bit_of(word: u32, slot: u32) -> u8 { u8((word >> (slot & 31)) & 1) }

inline fn window_at(text: [u8], at: Size) -> u32 {
  require at + window_size <= text.size

  window_of(text[at], text[at + 1], text[at + 2], text[at + 3])
}

inline fn window_of(a: u8, b: u8, c: u8, d: u8) -> u32 {
  u32(a) | (u32(b) << 8) | (u32(c) << 16) | (u32(d) << 24)
}

inline fn Prefilter.slot_of(self, window: u32) -> u32 {
  ((before_control_byte(window) & @key_mask) *% 0x9e37_79b1) >> @shift
}

// All noise begins with a control byte, so what follows one says nothing about the pattern.
inline fn before_control_byte(window: u32) -> u32 {
  // It keeps the bytes before the first one that's below 0x20, and clears the rest.
  claim result
    == if window & 0xe0 == 0 {
      0
    } else if window & 0xe000 == 0 {
      window & 0xff
    } else if window & 0xe0_0000 == 0 {
      window & 0xffff
    } else if window & 0xe000_0000 == 0 {
      window & 0xff_ffff
    } else {
      window
    } by bits

  controls = ((window -% 0x2020_2020) & ~window & 0x8080_8080) >> 7
  window & (controls -% 1) & ~controls
}
