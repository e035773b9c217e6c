type Padding = Int where 0 <= it <= 2 * block_size

fn flags_for(pattern: [u8], text: [u8]) -> List<u8> {
  var flags = List.filled(text.size, u8(0))
  Prefilter.new([Pattern { bytes: copy pattern, owner: 0 }]).flag(text, edit flags)
  flags
}

test "a pattern is flagged whether it's whole, interrupted or cut off" (
  pattern: Pattern,
  before: Padding,
  after: Padding,
  filler: u8,
) {
  lead = List.filled(before, filler)
  rest = List.filled(after, filler)
  expect flags_for(pattern.bytes, concat([lead, pattern.bytes, rest]))[before] == 1
  for size in 1..=min(pattern.bytes.size, window_size + 1) {
    begun = concat([lead, pattern.bytes[..size]])
    expect flags_for(pattern.bytes, begun)[before] == 1
    for noise in ["\n", "\r", "\u{1b}[m"] {
      expect flags_for(pattern.bytes, concat([begun, noise, rest]))[before] == 1
    }
  }
}

test "at every offset in a block, only the pattern and the last three bytes are flagged" {
  for offset in 0..block_size + 8 {
    flags = flags_for("secret", ".".repeat(offset) + "secret" + ".".repeat(block_size))
    expect flags[offset] == 1 and flags.count(flag => flag == 1) == 4
  }
}
