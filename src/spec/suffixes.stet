// How the end of a text compares with the patterns. Only claims use this.
import ../automaton { Pattern }

// A word may be the start of a pattern, the start of a longer one, or a whole one.
pub type Fit = begun | open | whole

pub spec fn fits(patterns: [Pattern], fit: Fit, word: [u8]) -> Bool {
  any pattern in patterns {
    word.is_prefix_of(pattern.bytes) and match fit {
      :begun => true
      :open => word.size < pattern.bytes.size
      :whole => word.size == pattern.bytes.size
    }
  }
}

// The longest end of the text that fits. It's empty if none does.
pub spec fn longest_end(patterns: [Pattern], fit: Fit, text: [u8]) -> [u8] {
  claim is_suffix(result, text)
  claim result.size == 0 or fits(patterns, fit, result)

  if text.size == 0 or fits(patterns, fit, text) {
    text
  } else {
    longest_end(patterns, fit, text[1..])
  }
}

pub spec fn is_suffix(word: [u8], text: [u8]) -> Bool {
  word.size <= text.size and text[text.size - word.size..] == word
}

pub spec fn has_pattern(patterns: [Pattern], text: [u8]) -> Bool {
  any end in 1..=text.size {
    any pattern in patterns { is_suffix(pattern.bytes, text[..end]) }
  }
}

pub proof fn ends_somewhere(patterns: [Pattern], text: [u8]) {
  claim has_pattern(patterns, text)
    == any end in 1..=text.size { longest_end(patterns, :whole, text[..end]).size > 0 }

  prove every end in 1..=text.size {
    every pattern in patterns {
      if is_suffix(pattern.bytes, text[..end]) {
        longest_end(patterns, :whole, text[..end]).size > 0
      }
    }
  } by {
    none_is_longer(patterns, :whole, text[..end], pattern.bytes)
  }
}

pub proof fn none_is_longer(patterns: [Pattern], fit: Fit, text: [u8], word: [u8]) {
  require is_suffix(word, text), fits(patterns, fit, word)
  claim is_suffix(word, longest_end(patterns, fit, text))
  decreases text.size

  if word.size < text.size { none_is_longer(patterns, fit, text[1..], word) }
}

// So the longest end that begins a pattern is all that has to be remembered of a text.
pub proof fn begun_is_enough(patterns: [Pattern], fit: Fit, text: [u8]) {
  claim longest_end(patterns, fit, longest_end(patterns, :begun, text))
    == longest_end(patterns, fit, text)
  decreases text.size

  if text.size > 0 and not fits(patterns, :begun, text) {
    begun_is_enough(patterns, fit, text[1..])
  }
}

// That's still so when the text grows.
pub proof fn begun_goes_on(patterns: [Pattern], text: [u8], byte: u8) {
  claim longest_end(patterns, :begun, longest_end(patterns, :begun, text) + [byte])
    == longest_end(patterns, :begun, text + [byte])
  decreases text.size

  if text.size > 0 and not fits(patterns, :begun, text) { begun_goes_on(patterns, text[1..], byte) }
}
