// Chooses the text that replaces a secret.
//
// A mask mustn't complete a secret itself. If one is pass*, then *** after an innocent "pass"
// would.
import ./automaton { Pattern }

// In order of preference. None has a byte that could be part of a color code or a line break.
const candidates: List<Text> = ["***", "###", "~~~", "███", "¤¤¤"]

// Returns the first mask that can't be any part of a match, whatever text surrounds it.
pub fn choose(patterns: [Pattern]) -> Text? {
  claim if result is some(mask) {
    every pattern in patterns { not can_overlap(mask, pattern.bytes) }
  }

  candidates.first_where(mask => not patterns.any(pattern => can_overlap(mask, pattern.bytes)))
}

fn can_overlap(mask: [u8], form: [u8]) -> Bool {
  // Unless this is true, no text has a copy of the form that shares a byte with a copy of the mask.
  claim every text: [u8], mask_at: Int, form_at: Int {
    if not result and is_at(text, mask, mask_at) and is_at(text, form, form_at) {
      mask_at + mask.size <= form_at or form_at + form.size <= mask_at
    }
  }

  for shift in 1 - mask.size..form.size {
    if agrees(mask, form, shift) { return true }
  }

  false
}

// Whether the two are equal where they meet, if the mask starts `shift` bytes into the form.
fn agrees(mask: [u8], form: [u8], shift: Int) -> Bool {
  every i in max(shift, 0)..min(shift + mask.size, form.size) { form[i] == mask[i - shift] }
}

spec fn is_at(text: [u8], part: [u8], at: Int) -> Bool {
  0 <= at and at + part.size <= text.size and text[at..at + part.size] == part
}
