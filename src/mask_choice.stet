// Chooses the text that replaces a secret.
//
// A mask mustn't complete a secret itself. If one is pass*, then *** after an innocent "pass"
// would.
import ./automaton { Pattern }
import ./noise { Phase }

// In order of preference.
const candidates: List<Text> = ["***", "###", "~~~", "███", "¤¤¤"]

// Returns the first mask that can't be any part of a match, whatever text surrounds it.
pub fn choose(patterns: [Pattern]) -> Text? {
  claim if result is some(mask) { is_safe(mask, patterns) and is_never_noise(mask) }

  // It passes over a candidate only if that's unsafe, and gives up only if they all are.
  claim (result is none) == every mask in candidates { not is_safe(mask, patterns) }
  claim if result is some(mask) {
    any i in 0..candidates.size {
      candidates[i] == mask and every earlier in 0..i { not is_safe(candidates[earlier], patterns) }
    }
  }

  // Ordinary secrets get the ordinary mask.
  claim if every pattern in patterns { not pattern.bytes.has('*') } { result == "***" }

  candidates.first_where(mask => not patterns.any(pattern => can_overlap(mask, pattern.bytes)))
}

pub spec fn is_safe(mask: [u8], patterns: [Pattern]) -> Bool {
  every pattern in patterns { not could_share_a_byte(mask, pattern.bytes) }
}

// Whether some text has a copy of each, and those overlap.
spec fn could_share_a_byte(mask: [u8], form: [u8]) -> Bool {
  any shift in 1 - mask.size..form.size {
    overlap_in(overlaid(mask, form, shift), mask, max(shift, 0), form, max(-shift, 0))
  }
}

// Otherwise a match could step over the mask, and join the texts on its two sides.
pub spec fn is_never_noise(mask: [u8]) -> Bool {
  mask.size > 0 and every byte in mask {
    not noise.is_noise_byte(byte)
      and every phase: Phase { noise.phase_after(phase, byte) is :outside }
  }
}

fn can_overlap(mask: [u8], form: [u8]) -> Bool {
  // Unless this is true, no text has a copy of the form that shares a byte with a copy of the mask.
  claim every text: [u8], mask_at: Int, form_at: Int {
    if not result { not overlap_in(text, mask, mask_at, form, form_at) }
  }

  claim result == could_share_a_byte(mask, form)

  for shift in 1 - mask.size..form.size {
    if agrees(mask, form, shift) { return true }
  }

  false
}

// Whether the two are equal where they meet, if the mask starts `shift` bytes into the form.
fn agrees(mask: [u8], form: [u8], shift: Int) -> Bool {
  every i in max(shift, 0)..min(shift + mask.size, form.size) { form[i] == mask[i - shift] }
}

spec fn overlap_in(text: [u8], mask: [u8], mask_at: Int, form: [u8], form_at: Int) -> Bool {
  is_at(text, mask, mask_at)
    and is_at(text, form, form_at)
    and form_at < mask_at + mask.size
    and mask_at < form_at + form.size
}

spec fn is_at(text: [u8], part: [u8], at: Int) -> Bool {
  0 <= at and at + part.size <= text.size and text[at..at + part.size] == part
}

// The form, with the mask written over it from `shift` bytes in.
spec fn overlaid(mask: [u8], form: [u8], shift: Int) -> [u8] {
  form[..shift.clamp(0, form.size)] + mask + form[(shift + mask.size).clamp(0, form.size)..]
}

// A safe mask differs from a pattern wherever the two are laid over each other.
pub proof fn never_agrees(mask: [u8], patterns: [Pattern], pattern: Pattern, shift: Int) {
  require is_safe(mask, patterns), patterns.has(pattern), mask.size > 0
  require -mask.size < shift < pattern.bytes.size
  claim any i in max(shift, 0)..min(shift + mask.size, pattern.bytes.size) {
    pattern.bytes[i] != mask[i - shift]
  }

  prove not overlap_in(
    overlaid(mask, pattern.bytes, shift),
    mask,
    max(shift, 0),
    pattern.bytes,
    max(-shift, 0),
  )
}
