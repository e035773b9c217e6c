// Why the expected log has no pattern in it, and why it's otherwise the simple one.
part of expected

// No byte or setting is added that would finish a match, and none can take in any of a mask.
proof fn log_has_no_match(rules: Rules, input: [u8], size: Int) {
  require rules.has_safe_mask(), 0 <= size <= input.size
  claim has_no_match(rules.patterns, rules.log(input, size))
  decreases size

  if size == 0 { return }
  at = size - 1
  log_has_no_match(rules, input, at)
  before = rules.log(input, at)
  adding.adds_mask(rules.patterns, rules.mask, before)
  adding.adds_safely(rules.patterns, before, [input[at]])
}

// A stretch that reads as a pattern is a match once the noise around it is trimmed.
proof fn no_match_is_clean(rules: Rules, text: [u8]) {
  require has_no_match(rules.patterns, text)
  claim rules.is_clean(text)

  prove every end in 0..=text.size {
    every start in 0..=end {
      not fits(rules.patterns, :whole, reading(text[start..end]).kept)
    }
  } by {
    trims(rules, text, start, end)
  }
}

proof fn trims(rules: Rules, text: [u8], start: Int, end: Int) {
  require has_no_match(rules.patterns, text), 0 <= start <= end <= text.size
  claim not fits(rules.patterns, :whole, reading(text[start..end]).kept)
  decreases end - start

  stretch = text[start..end]
  if reading(stretch).starts_with_noise {
    size = noise.leading_size(stretch)
    noise.reads_apart(stretch[..size], stretch[size..])
    trims(rules, text, start + size, end)
  } else if reading(stretch).ends_with_noise {
    size = noise.trailing_size(stretch)
    trims(rules, text, start, end - size)
  }
}

proof fn is_simple_if_no_match(rules: Rules, input: [u8], size: Int) {
  require 0 <= size <= input.size, has_no_match(rules.patterns, rules.simple_log(input, size))
  claim rules.log(input, size) == rules.simple_log(input, size)
  decreases size

  if size == 0 { return }
  at = size - 1
  before = rules.simple_log(input, at)
  if rules.hides(input, at - 1, at) {
    adding.adds_safely(rules.patterns, before, rules.setting_at(input, at))
  }

  is_simple_if_no_match(rules, input, at)
}

// The position after the last hidden byte among the first `size`, or 0 if there's none.
spec fn Rules.mask_end(self, input: [u8], size: Int) -> Int {
  claim min(size, 0) <= result <= size
  claim every at in result..size { not @hides(input, at, at) }

  if size <= 0 or @hides(input, size - 1, size - 1) { size } else { @mask_end(input, size - 1) }
}

// With no settings, a match could only lie between two masks, where it would have been hidden.
proof fn settles_at_each_mask(rules: Rules, input: [u8], size: Int) {
  require rules.has_safe_mask(), 0 <= size <= input.size
  require every at in 0..size { rules.setting_at(input, at) == [] }

  spec from = rules.mask_end(input, size)
  claim is_settled(rules.patterns, rules.log(input, from))
  claim rules.log(input, size) == rules.log(input, from) + input[from..size]
  claim rules.log(input, size) == rules.simple_log(input, size)

  decreases size

  if size == 0 { return }
  at = size - 1
  settles_at_each_mask(rules, input, at)
  if not rules.hides(input, at, at) {
    adding.follows_settled(rules.patterns, rules.log(input, from), input[from..size])
  } else if not rules.hides(input, at - 1, at) {
    adding.adds_mask(rules.patterns, rules.mask, rules.log(input, at))
  }
}
