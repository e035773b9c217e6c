// How the readings of texts fit together.
part of noise

pub proof fn reads_on(text: [u8], byte: u8) {
  claim reading(text + [byte]) == reading(text).then(byte)
}

// A text reads the same wherever it's wrapped, even inside a color code. So it does with an SI.
pub proof fn noise_byte_changes_nothing(before: [u8], byte: u8, after: [u8]) {
  require byte is '\n' | '\r' | 0x0f

  spec wrapped = reading(before + [byte] + after)
  spec whole = reading(before + after)
  claim wrapped.kept == whole.kept
  claim wrapped.phase == whole.phase and wrapped.code_size == whole.code_size

  decreases after.size

  if after.last() is some(last) {
    rest = after[..after.size - 1]
    noise_byte_changes_nothing(before, byte, rest)
  }
}

// A color code as README.md describes it, without the table of phases.
spec fn is_code(text: [u8]) -> Bool {
  text == [0x1b, '(', 'B']
    or text.size >= 3
      and text[0] == 0x1b
      and text[1] == '['
      and (every i in 2..text.size - 1 { '0' <= text[i] <= '?' })
      and text[text.size - 1] is 'A'..='Z' | 'a'..='z'
}

// Wherever a color code is put, it's stepped over.
pub proof fn is_stepped_over(before: [u8], noise: [u8], after: [u8]) {
  require is_code(noise)
  claim reading(before + noise + after).kept == reading(before).kept + reading(after).kept

  prove every size in 1..noise.size {
    reading(before + noise[..size]).firm() == reading(before).kept
      and reading(before + noise[..size]).phase
        == if size == 1 { :opened } else if noise[1] == '(' { :charset } else { :parameters }
  } by {
    reads_on(before + noise[..size - 1], noise[size - 1])
    prove before + noise[..size - 1] + [noise[size - 1]] == before + noise[..size]
  }

  reads_on(before + noise[..noise.size - 1], noise[noise.size - 1])
  prove before + noise[..noise.size - 1] + [noise[noise.size - 1]] == before + noise
  reads_apart(before + noise, after)
}

// Outside a code, what follows is read as it would be alone.
pub proof fn reads_apart(before: [u8], after: [u8]) {
  require reading(before).phase is :outside
  claim reading(before + after).kept == reading(before).kept + reading(after).kept
  claim reading(before + after).phase == reading(after).phase
  claim reading(before + after).code_size == reading(after).code_size
  decreases after.size

  if after.last() is some(last) {
    rest = after[..after.size - 1]
    reads_apart(before, rest)
  }
}

// The size of the noise byte or the color code that the text starts with, if there is one.
pub spec fn leading_size(text: [u8]) -> Int {
  claim if reading(text).starts_with_noise {
    0 < result <= text.size and reading(text[..result]).kept == []
  }

  if text.size == 0 { return 0 }
  shorter = text[..text.size - 1]
  prove every size in 0..text.size { shorter[..size] == text[..size] }
  prove text[..text.size] == text
  if reading(shorter).starts_with_noise { leading_size(shorter) } else { text.size }
}

// The same, for one that it ends with.
pub spec fn trailing_size(text: [u8]) -> Int {
  claim if reading(text).ends_with_noise {
    0 < result <= text.size and reading(text[..text.size - result]).kept == reading(text).kept
  }

  last = text.last() else return 0
  shorter = text[..text.size - 1]
  start = code_start(shorter)
  prove shorter[..start] == text[..start]
  if is_noise_byte(last) { 1 } else { text.size - start }
}

// Where the unfinished code begins, or the end of the text if it has none.
spec fn code_start(text: [u8]) -> Int {
  claim 0 <= result <= text.size and reading(text[..result]).kept == reading(text).firm()

  prove text[..text.size] == text

  if reading(text).code_size == 0 { return text.size }
  shorter = text[..text.size - 1]
  prove every size in 0..text.size { shorter[..size] == text[..size] }
  if text[shorter.size] == 0x1b { shorter.size } else { code_start(shorter) }
}
