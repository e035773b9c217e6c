// Why the prefilter misses nothing: a window where a pattern may start has the same key as one of
// that pattern's prefixes, and those are all in the table.
part of prefilter

spec fn Prefilter.passes(self, window: u32) -> Bool {
  slot = @slot_of(window)
  slot >> 5 < @slots.size and bit_of(@slots[slot >> 5], slot) == 1
}

// The window that has the first `size` bytes, and then zeros.
spec fn padded(bytes: [u8], size: Int) -> u32 {
  require 1 <= size <= min(window_size, bytes.size)

  cut_window(bytes[0], bytes.get(1) else 0, bytes.get(2) else 0, bytes.get(3) else 0, size)
}

spec fn cut_window(a: u8, b: u8, c: u8, d: u8, size: Int) -> u32 {
  window_of(
    a,
    if size > 1 { b } else { 0 },
    if size > 2 { c } else { 0 },
    if size > 3 { d } else { 0 },
  )
}

// Whether there's a whole window at this position, and the table doesn't have it.
spec fn Prefilter.rules_out(self, text: [u8], at: Int) -> Bool {
  0 <= at
    and at + window_size <= text.size
    and not @passes(window_of(text[at], text[at + 1], text[at + 2], text[at + 3]))
}

proof fn misses_nothing(filter: Prefilter, text: [u8], at: Int, pattern: [u8]) {
  require filter.watches_for(pattern), may_start(text, at, pattern)
  claim not filter.rules_out(text, at)

  if at + window_size <= text.size {
    prove every size in 1..=pattern.size {
      if appears_at(text, pattern[..size], at)
          and (size >= filter.width or text[at + size] < 0x20) {
        not filter.rules_out(text, at)
      }
    } by {
      kept = min(size, filter.width)
      same_key(
        text[at],
        text[at + 1],
        text[at + 2],
        text[at + 3],
        kept,
        filter.width,
        filter.key_mask,
      )
    }
  }
}

// The key doesn't depend on the bytes past its width, or on those from a control byte on.
proof fn same_key(a: u8, b: u8, c: u8, d: u8, size: Int, width: Int, key_mask: u32) {
  require 1 <= size <= width <= window_size, key_mask == (1 << (8 * width)) - 1
  require size == width or (if size == 1 { b } else if size == 2 { c } else { d }) < 0x20
  claim before_control_byte(window_of(a, b, c, d)) & key_mask
    == before_control_byte(cut_window(a, b, c, d, size)) & key_mask by bits
}
