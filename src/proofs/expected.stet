// Why the expected log has no pattern in it. No byte or setting is added that would finish one, and
// none can take in any of a mask.
part of expected

proof fn log_has_no_match(rules: Rules, input: [u8], size: Int) {
  require rules.has_safe_mask(), 0 <= size <= input.size
  claim has_no_match(rules.patterns, rules.log(input, size))
  decreases size

  if size == 0 { return }
  at = size - 1
  log_has_no_match(rules, input, at)
  before = rules.log(input, at)
  adding.adds_mask(rules.patterns, rules.mask, before)
  adding.adds_safely(rules.patterns, before, [input[at]])
  adding.adds_safely(rules.patterns, before, rules.setting_at(input, at))
}

// A stretch that reads as a pattern is a match once the noise around it is trimmed.
proof fn no_match_is_clean(rules: Rules, text: [u8]) {
  require has_no_match(rules.patterns, text)
  claim rules.is_clean(text)

  prove every end in 0..=text.size {
    every start in 0..=end {
      not fits(rules.patterns, :whole, reading(text[start..end]).kept)
    }
  } by {
    trims(rules, text, start, end)
  }
}

proof fn trims(rules: Rules, text: [u8], start: Int, end: Int) {
  require has_no_match(rules.patterns, text), 0 <= start <= end <= text.size
  claim not fits(rules.patterns, :whole, reading(text[start..end]).kept)
  decreases end - start

  stretch = text[start..end]
  if reading(stretch).starts_with_noise {
    size = noise.leading_size(stretch)
    noise.reads_apart(stretch[..size], stretch[size..])
    trims(rules, text, start + size, end)
  } else if reading(stretch).ends_with_noise {
    size = noise.trailing_size(stretch)
    trims(rules, text, start, end - size)
  }
}
