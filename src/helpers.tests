// Helpers that the tests of several modules share.
import random

// Tests write ^ for ESC, so that their color codes can be read.
pub fn with_esc(text: Str) -> Text { text.replace("^", "\u{1b}") }

pub fn with_carets(text: [u8]) -> Text { text.utf8_lossy().replace("\u{1b}", "^") }

pub fn pick(edit rng: random.Rng, choices: [Text]) -> Str { choices[rng.below(choices.size)] }
