// Noise is what may interrupt a secret: line breaks and color codes.
//
// A color code is ESC [, any parameter bytes and a letter. That takes in the ESC [ K that grep and
// gcc print after each color. ESC ( B counts too, since `tput sgr0` prints it.

// How much of a color code the latest bytes make up.
pub type Phase = outside | opened | parameters | charset | closed

pub table phase_after(phase: Phase, byte: u8) -> Phase {
  _           | 0x1b                   => :opened
  :opened     | '['                    => :parameters
  :opened     | '('                    => :charset
  :parameters | '0'..='?'              => :parameters
  :parameters | 'A'..='Z' or 'a'..='z' => :closed
  :charset    | 'B'                    => :closed
  _           | _                      => :outside
}

pub fn is_line_break(byte: u8) -> Bool { byte is '\n' | '\r' }

pub spec fn can_begin_with(byte: u8) -> Bool {
  is_line_break(byte) or phase_after(:outside, byte) is not :outside
}

// Returns the text without its noise. A color code that's never finished is ordinary text.
pub fn strip(text: [u8]) -> List<u8> {
  var kept = List<u8>(), phase = Phase.outside, code_start = 0
  for byte in text {
    phase = phase_after(phase, byte)
    if phase is :opened { code_start = kept.size }
    if not is_line_break(byte) { kept.push(byte) }
    if phase is :closed { kept.truncate(code_start) }
  }

  kept
}

expect strip("a\r\nb\nc") == "abc".bytes
expect strip("a\u{1b}[1;38:5:9m\u{1b}[Kb\u{1b}(B\u{1b}[mc") == "abc".bytes
expect strip("a\u{1b}[3 b\u{1b}") == "a\u{1b}[3 b\u{1b}".bytes
expect strip("\u{1b}[3\u{1b}[0m1m") == "\u{1b}[31m".bytes
