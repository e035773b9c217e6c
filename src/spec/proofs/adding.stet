// Why nothing that's added finishes a match, and why most of the output needn't be scanned for one.
part of adding

// A settled text plays no part in what follows it.
pub proof fn follows_settled(patterns: [Pattern], settled: [u8], rest: [u8]) {
  spec text = settled + rest

  require is_settled(patterns, settled)

  claim rest.size == 0 or ends_in_match(patterns, text) == ends_in_match(patterns, rest)
  claim if is_settled(patterns, rest) { is_settled(patterns, text) }

  if rest.size == 0 { return }
  prove every start in 0..settled.size {
    not is_match(patterns, text[start..]) and not could_grow(patterns, text[start..])
  } by {
    if is_match(patterns, text[start..]) or could_grow(patterns, text[start..]) {
      matching.has_grown(patterns, text[start..], settled.size - start)
    }
  }

  prove every start in settled.size..text.size { text[start..] == rest[start - settled.size..] }
}

// After a settled text, one that has no match of its own comes out unchanged.
pub proof fn adds_unchanged(
  patterns: [Pattern],
  mask: [u8],
  settled: [u8],
  recent: [u8],
  text: [u8],
) {
  require is_settled(patterns, settled), has_no_match(patterns, recent + text)
  claim with_text(patterns, mask, settled + recent, text) == settled + recent + text
  decreases text.size

  last = text.last() else return
  shorter = text[..text.size - 1]
  part_has_no_match(patterns, recent + text, 0, recent.size + shorter.size)
  prove (recent + text)[0..recent.size + shorter.size] == recent + shorter
  adds_unchanged(patterns, mask, settled, recent, shorter)
  follows_settled(patterns, settled, recent + text)
  prove not ends_in_match(patterns, recent + text)
  prove settled + recent + shorter + [last] == settled + (recent + text)
}

pub proof fn adds_in_two(patterns: [Pattern], mask: [u8], before: [u8], text: [u8], at: Int) {
  require 0 <= at <= text.size
  claim with_text(patterns, mask, before, text)
    == with_text(patterns, mask, with_text(patterns, mask, before, text[..at]), text[at..])
  decreases text.size

  if at == text.size { return }

  shorter = text[..text.size - 1]
  adds_in_two(patterns, mask, before, shorter, at)
}

pub proof fn part_has_no_match(patterns: [Pattern], text: [u8], from: Int, to: Int) {
  require has_no_match(patterns, text), 0 <= from <= to <= text.size
  claim has_no_match(patterns, text[from..to])
}

// A text has no match just if it had none before, and none ends in what was added.
pub proof fn adds_safely(patterns: [Pattern], before: [u8], added: [u8]) {
  spec text = before + added

  claim has_no_match(patterns, text)
    == (has_no_match(patterns, before) and not would_match(patterns, before, added))

  if has_no_match(patterns, text) {
    prove every size in 1..=added.size { not ends_in_match(patterns, before + added[..size]) } by {
      part_has_no_match(patterns, text, 0, before.size + size)
    }
  }
}

// No match can take in any of a mask.
pub proof fn adds_mask(patterns: [Pattern], mask: [u8], before: [u8]) {
  spec text = before + mask

  require mask_choice.is_safe(mask, patterns), mask_choice.is_never_noise(mask)

  claim is_settled(patterns, text)
  claim if has_no_match(patterns, before) { has_no_match(patterns, text) }

  prove every end in before.size + 1..=text.size {
    every start in 0..end {
      not is_match(patterns, text[start..end])
        and (end < text.size or not could_grow(patterns, text[start..end]))
    }
  } by {
    lead = before[min(start, before.size)..]
    from = max(start - before.size, 0)
    ends_in_mask(patterns, mask, lead, from, end - before.size)
  }
}

proof fn ends_in_mask(patterns: [Pattern], mask: [u8], lead: [u8], from: Int, to: Int) {
  require mask_choice.is_safe(mask, patterns),
    mask_choice.is_never_noise(mask),
    0 <= from < to <= mask.size,
    from == 0 or lead.size == 0
  claim not is_match(patterns, lead + mask[from..to])
  claim to < mask.size or not could_grow(patterns, lead + mask[from..to])

  mask_is_kept(mask, lead, from, to)
  kept = reading(lead).kept + mask[from..to]
  prove every pattern in patterns {
    if kept.is_prefix_of(pattern.bytes) { to < mask.size and kept.size < pattern.bytes.size }
  } by {
    shift = reading(lead).kept.size - from
    mask_choice.never_agrees(mask, patterns, pattern, shift)
  }
}

proof fn mask_is_kept(mask: [u8], lead: [u8], from: Int, to: Int) {
  require mask_choice.is_never_noise(mask), 0 <= from <= to <= mask.size
  claim reading(lead + mask[from..to]).kept == reading(lead).kept + mask[from..to]
  claim from == to or reading(lead + mask[from..to]).code_size == 0
  decreases to

  if from < to { mask_is_kept(mask, lead, from, to - 1) }
}
