// What it means to add text or a color setting to the output, so that no match is ever finished
// there. Only claims use this.
part proofs/adding

import ../automaton { Pattern }
import ../colors { last_setting }
import ../mask_choice
import ../noise { reading }
import ./matching { could_grow, is_match }

pub spec fn has_no_match(patterns: [Pattern], text: [u8]) -> Bool {
  every end in 0..=text.size {
    every start in 0..=end { not is_match(patterns, text[start..end]) }
  }
}

pub spec fn ends_in_match(patterns: [Pattern], text: [u8]) -> Bool {
  opaque
  any start in 0..text.size { is_match(patterns, text[start..]) }
}

// A byte that would finish a match gets a mask.
pub spec fn with_byte(patterns: [Pattern], mask: [u8], before: [u8], byte: u8) -> [u8] {
  if ends_in_match(patterns, before + [byte]) { before + mask } else { before + [byte] }
}

// A setting in which a match would end is left out.
pub spec fn with_setting(patterns: [Pattern], before: [u8], setting: [u8]) -> [u8] {
  if would_match(patterns, before, setting) { before } else { before + setting }
}

pub spec fn would_match(patterns: [Pattern], before: [u8], added: [u8]) -> Bool {
  any size in 1..=added.size { ends_in_match(patterns, before + added[..size]) }
}

// Adds each of the text's bytes.
pub spec fn with_text(patterns: [Pattern], mask: [u8], before: [u8], text: [u8]) -> [u8] {
  last = text.last() else return before
  with_byte(patterns, mask, with_text(patterns, mask, before, text[..text.size - 1]), last)
}

// Adds each of the covered text's settings that ends after its first `done` bytes.
pub spec fn with_settings(patterns: [Pattern], before: [u8], covered: [u8], done: Int) -> [u8] {
  if covered.size <= max(done, 0) { return before }
  earlier = with_settings(patterns, before, covered[..covered.size - 1], done)
  with_setting(patterns, earlier, last_setting(covered))
}

// Whether no match is under way at the end of the text.
pub spec fn is_settled(patterns: [Pattern], text: [u8]) -> Bool {
  opaque
  every start in 0..text.size { not could_grow(patterns, text[start..]) }
}
