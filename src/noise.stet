// Noise is what may interrupt a secret: line breaks and color codes.
//
// A color code is ESC [, any parameter bytes and a letter. That takes in the ESC [ K that grep and
// gcc print after each color. ESC ( B counts too, and so does the byte SI, since `tput sgr0` prints
// one or the other. A wrap may fall inside a code, which then goes on after the line break, as it
// does on a terminal.
part proofs/noise

// How much of a color code the latest bytes make up.
pub type Phase = outside | opened | parameters | charset | closed

pub fn phase_after(phase: Phase, byte: u8) -> Phase {
  if is_noise_byte(byte) and phase is not :closed { phase } else { unbroken_phase(phase, byte) }
}

table unbroken_phase(phase: Phase, byte: u8) -> Phase {
  _           | 0x1b                   => :opened
  :opened     | '['                    => :parameters
  :opened     | '('                    => :charset
  :parameters | '0'..='?'              => :parameters
  :parameters | 'A'..='Z' or 'a'..='z' => :closed
  :charset    | 'B'                    => :closed
  _           | _                      => :outside
}

// A line break or SI, which is noise wherever it stands.
pub fn is_noise_byte(byte: u8) -> Bool { byte is '\n' | '\r' | 0x0f }

pub spec fn can_begin_with(byte: u8) -> Bool {
  is_noise_byte(byte) or phase_after(:outside, byte) is not :outside
}

// What's left of a text without its noise. A color code that isn't finished is ordinary text.
pub spec data Reading {
  kept: List<u8> = [],
  phase: Phase = :outside,
  code_size: Int = 0,  // how many of the kept bytes are an unfinished code
  starts_with_noise: Bool = false,
  ends_with_noise: Bool = false,
}

pub spec fn reading(text: [u8]) -> Reading {
  claim 0 <= result.code_size <= result.kept.size <= text.size
  claim (result.code_size == 0) == (result.phase is :outside) and result.phase is not :closed
  claim text.size == 0 or result.kept.size > 0 or result.starts_with_noise

  last = text.last() else return Reading {}
  reading(text[..text.size - 1]).then(last)
}

pub spec fn Reading.then(self, byte: u8) -> Reading {
  phase = phase_after(@phase, byte)
  is_noise = phase is :closed or is_noise_byte(byte)
  kept = if phase is :closed { @firm() } else if is_noise { @kept } else { @kept + [byte] }
  Reading {
    kept,
    phase: if phase is :closed { :outside } else { phase },
    code_size: match phase {
      _ if is_noise_byte(byte) => @code_size
      :outside | :closed => 0
      :opened => 1
      :parameters | :charset => @code_size + 1
    },
    starts_with_noise: @starts_with_noise or kept.size == 0,
    ends_with_noise: is_noise,
  }
}

// The part that stays even if the unfinished code is finished.
pub spec fn Reading.firm(self) -> [u8] { @kept[..(@kept.size - @code_size).clamp(0, @kept.size)] }

// A color code as README.md describes it, without the table of phases.
spec fn is_code(text: [u8]) -> Bool {
  text == [0x1b, '(', 'B']
    or text.size >= 3
      and text[0] == 0x1b
      and text[1] == '['
      and (every i in 2..text.size - 1 { '0' <= text[i] <= '?' })
      and text[text.size - 1] is 'A'..='Z' | 'a'..='z'
}

// Wherever a color code is put, it's stepped over. README.md promises this and the next.
pub proof fn is_stepped_over(before: [u8], noise: [u8], after: [u8]) {
  require is_code(noise)
  claim reading(before + noise + after).kept == reading(before).kept + reading(after).kept

  code_is_dropped(before, noise)
  reads_apart(before + noise, after)
}

// A text reads the same wherever it's wrapped, even inside a color code. So it does with an SI.
pub proof fn noise_byte_changes_nothing(before: [u8], byte: u8, after: [u8]) {
  require byte is '\n' | '\r' | 0x0f

  spec wrapped = reading(before + [byte] + after)
  spec whole = reading(before + after)
  claim wrapped.kept == whole.kept
  claim wrapped.phase == whole.phase and wrapped.code_size == whole.code_size

  decreases after.size

  if after.last() is some(last) {
    rest = after[..after.size - 1]
    noise_byte_changes_nothing(before, byte, rest)
  }
}

// Returns the text without its noise.
pub fn strip(text: [u8]) -> List<u8> {
  claim result == reading(text).kept

  var kept = List<u8>(), phase = Phase.outside, code_start = 0
  for at, byte in text {
    invariant reading(text[..at]).phase == if phase is :closed { :outside } else { phase }
    invariant phase is :outside | :closed or code_start == kept.size - reading(text[..at]).code_size

    phase = phase_after(phase, byte)
    if is_noise_byte(byte) { continue }
    if phase is :opened { code_start = kept.size }
    kept.push(byte)
    if phase is :closed { kept.truncate(code_start) }
  }

  kept
}

expect strip("a\r\nb\nc") == "abc".bytes
expect strip("a\u{1b}[1;38:5:9m\u{1b}[Kb\u{1b}(B\u{1b}[mc") == "abc".bytes
expect strip("a\u{1b}\n[3\r\n1mb") == "ab".bytes
expect strip("a\u{1b}[3 b\u{1b}") == "a\u{1b}[3 b\u{1b}".bytes
expect strip("\u{1b}[3\u{1b}[0m1m") == "\u{1b}[31m".bytes
