// Why the expected log has no pattern in it. One that lay between two masks would have been hidden,
// and none can take in any of a mask.
part of expected

spec fn Rules.has_no_match(self, text: [u8]) -> Bool {
  every end in 0..=text.size {
    every start in 0..=end { not is_match(@patterns, text[start..end]) }
  }
}

// How many bytes just before this position aren't hidden.
spec fn Rules.run(self, input: [u8], size: Int) -> Int {
  claim 0 <= result <= max(size, 0)

  if size <= 0 or @hides(input, size - 1, size - 1) { 0 } else { @run(input, size - 1) + 1 }
}

spec fn Rules.cannot_grow_before(self, text: [u8], end: Int) -> Bool {
  every start in 0..min(end, text.size) { not could_grow(@patterns, text[start..]) }
}

proof fn log_has_no_match(rules: Rules, input: [u8], size: Int) {
  require rules.has_safe_mask(), 0 <= size <= input.size

  spec log = rules.log(input, size)
  spec run = rules.run(input, size)
  claim rules.has_no_match(log) and rules.cannot_grow_before(log, log.size - run)
  claim is_suffix(input[size - run..size], log)

  decreases size

  if size == 0 { return }
  at = size - 1
  log_has_no_match(rules, input, at)
  before = rules.log(input, at)
  if not rules.hides(input, at, at) {
    prove every start in log.size - run..log.size {
      not is_match(rules.patterns, log[start..])
    } by {
      prove log[start..] == input[size - (log.size - start)..size]
    }

    adds_byte(rules, before, input[at], log.size - run)
  } else if not rules.hides(input, at - 1, at) {
    adds_mask(rules, before)
  }
}

proof fn adds_byte(rules: Rules, before: [u8], byte: u8, run_start: Int) {
  spec text = before + [byte]

  require rules.has_no_match(before),
    rules.cannot_grow_before(before, run_start),
    0 <= run_start <= before.size
  require every start in run_start..text.size { not is_match(rules.patterns, text[start..]) }

  claim rules.has_no_match(text) and rules.cannot_grow_before(text, run_start)
}

proof fn adds_mask(rules: Rules, before: [u8]) {
  spec text = before + rules.mask

  require rules.has_safe_mask(), rules.has_no_match(before)

  claim rules.has_no_match(text) and rules.cannot_grow_before(text, text.size)

  prove every end in before.size + 1..=text.size {
    every start in 0..end {
      not is_match(rules.patterns, text[start..end])
        and (end < text.size or not could_grow(rules.patterns, text[start..end]))
    }
  } by {
    lead = before[min(start, before.size)..]
    from = max(start - before.size, 0)
    ends_in_mask(rules, lead, from, end - before.size)
  }
}

proof fn ends_in_mask(rules: Rules, lead: [u8], from: Int, to: Int) {
  require rules.has_safe_mask(), 0 <= from < to <= rules.mask.size, from == 0 or lead.size == 0
  claim not is_match(rules.patterns, lead + rules.mask[from..to])
  claim to < rules.mask.size or not could_grow(rules.patterns, lead + rules.mask[from..to])

  mask_is_kept(rules.mask, lead, from, to)
  kept = reading(lead).kept + rules.mask[from..to]
  prove every pattern in rules.patterns {
    if kept.is_prefix_of(pattern.bytes) { to < rules.mask.size and kept.size < pattern.bytes.size }
  } by {
    shift = reading(lead).kept.size - from
    masks.never_agrees(rules.mask, rules.patterns, pattern, shift)
  }
}

proof fn mask_is_kept(mask: [u8], lead: [u8], from: Int, to: Int) {
  require masks.is_never_noise(mask), 0 <= from <= to <= mask.size
  claim reading(lead + mask[from..to]).kept == reading(lead).kept + mask[from..to]
  claim from == to or reading(lead + mask[from..to]).code_size == 0
  decreases to

  if from < to { mask_is_kept(mask, lead, from, to - 1) }
}

// A stretch that reads as a pattern is a match once the noise around it is trimmed.
proof fn no_match_is_clean(rules: Rules, text: [u8]) {
  require rules.has_no_match(text)
  claim rules.is_clean(text)

  prove every end in 0..=text.size {
    every start in 0..=end {
      not fits(rules.patterns, :whole, reading(text[start..end]).kept)
    }
  } by {
    trims(rules, text, start, end)
  }
}

proof fn trims(rules: Rules, text: [u8], start: Int, end: Int) {
  require rules.has_no_match(text), 0 <= start <= end <= text.size
  claim not fits(rules.patterns, :whole, reading(text[start..end]).kept)
  decreases end - start

  stretch = text[start..end]
  if reading(stretch).starts_with_noise {
    size = noise.leading_size(stretch)
    noise.reads_apart(stretch[..size], stretch[size..])
    trims(rules, text, start + size, end)
  } else if reading(stretch).ends_with_noise {
    size = noise.trailing_size(stretch)
    trims(rules, text, start, end - size)
  }
}
