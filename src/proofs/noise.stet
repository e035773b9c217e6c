// How the readings of texts fit together.
part of noise

pub proof fn reads_on(text: [u8], byte: u8) {
  claim reading(text + [byte]) == reading(text).then(byte)
}

// A whole code leaves the text before it as it was, and leaves no code open.
proof fn code_is_dropped(before: [u8], noise: [u8]) {
  require is_code(noise)
  claim reading(before + noise).kept == reading(before).kept
  claim reading(before + noise).phase is :outside

  prove every size in 1..noise.size {
    reading(before + noise[..size]).firm() == reading(before).kept
      and reading(before + noise[..size]).phase
        == if size == 1 { :opened } else if noise[1] == '(' { :charset } else { :parameters }
  } by {
    reads_on(before + noise[..size - 1], noise[size - 1])
    prove before + noise[..size - 1] + [noise[size - 1]] == before + noise[..size]
  }

  reads_on(before + noise[..noise.size - 1], noise[noise.size - 1])
  prove before + noise[..noise.size - 1] + [noise[noise.size - 1]] == before + noise
}

// Outside a code, what follows is read as it would be alone.
pub proof fn reads_apart(before: [u8], after: [u8]) {
  require reading(before).phase is :outside
  claim reading(before + after).kept == reading(before).kept + reading(after).kept
  claim reading(before + after).phase == reading(after).phase
  claim reading(before + after).code_size == reading(after).code_size
  decreases after.size

  if after.last() is some(last) {
    rest = after[..after.size - 1]
    reads_apart(before, rest)
  }
}

// The size of the noise byte or the color code that the text starts with, if there is one.
pub spec fn leading_size(text: [u8]) -> Int {
  claim if reading(text).starts_with_noise {
    0 < result <= text.size and reading(text[..result]).kept == []
  }

  if text.size == 0 { return 0 }
  shorter = text[..text.size - 1]
  prove every size in 0..text.size { shorter[..size] == text[..size] }
  prove text[..text.size] == text
  if reading(shorter).starts_with_noise { leading_size(shorter) } else { text.size }
}

// The same, for one that it ends with.
pub spec fn trailing_size(text: [u8]) -> Int {
  claim if reading(text).ends_with_noise {
    0 < result <= text.size and reading(text[..text.size - result]).kept == reading(text).kept
  }

  last = text.last() else return 0
  shorter = text[..text.size - 1]
  start = code_start(shorter)
  prove shorter[..start] == text[..start]
  if is_noise_byte(last) { 1 } else { text.size - start }
}

// Where the unfinished code begins, or the end of the text if it has none.
spec fn code_start(text: [u8]) -> Int {
  claim 0 <= result <= text.size and reading(text[..result]).kept == reading(text).firm()

  prove text[..text.size] == text

  if reading(text).code_size == 0 { return text.size }
  shorter = text[..text.size - 1]
  prove every size in 0..text.size { shorter[..size] == text[..size] }
  if text[shorter.size] == 0x1b { shorter.size } else { code_start(shorter) }
}
