// Finds the color settings in the text that a mask covers.
//
// A color setting is ESC [, any parameter bytes and m. Line breaks and SI inside it are left out.
import ./noise { is_noise_byte }

const max_setting_size = 64

pub type Finder {
  pub readonly code: List<u8> = [],  // as much of a setting as the text ends with
  pub readonly text: ProofOnly<List<u8>> = proof_only([]),
}
  claim @code == if could_be_setting(last_code(@text)) { last_code(@text) } else { [] }

pub fn Finder.new() -> Finder {
  claim result.text == []

  Finder {}
}

// Begins the text of another mask.
pub fn Finder.restart(edit self) {
  claim @text == []

  @code.clear()
  @text = proof_only([])
}

// Takes the next byte, and returns whether it finishes a setting.
pub inline fn Finder.step(edit self, byte: u8) -> Bool {
  claim @text == old @text + [byte]
  claim last_setting(@text) == if result { @code[..] } else { [] }

  @text = proof_only(@text + [byte])
  if @code.is_empty() and byte != 0x1b or is_noise_byte(byte) { return false }
  if byte == 0x1b or @code.last() == 'm' { @code.clear() }
  if can_stand_at(@code.size, byte) { @code.push(byte) } else { @code.clear() }
  @code.last() == 'm'
}

// Whether a setting can have this byte at this index.
fn can_stand_at(index: Int, byte: u8) -> Bool {
  match index {
    0 => byte == 0x1b
    1 => byte == '['
    else => index < max_setting_size and byte is '0'..='?' | 'm'
  }
}

// A color setting as README.md describes it, once its line breaks and SI are left out.
pub spec fn is_setting(code: [u8]) -> Bool {
  3 <= code.size <= 64
    and code[0] == 0x1b
    and code[1] == '['
    and (every i in 2..code.size - 1 { '0' <= code[i] <= '?' })
    and code[code.size - 1] == 'm'
}

// The setting that the text ends with. It's empty unless the text has all of one.
pub spec fn last_setting(text: [u8]) -> [u8] {
  opaque
  if text.last() == 'm' and is_setting(last_code(text)) { last_code(text) } else { [] }
}

// The text from its last ESC on, without line breaks and SI. It's empty if there's no ESC.
spec fn last_code(text: [u8]) -> [u8] {
  claim result.size <= text.size

  last = text.last() else return []
  if last == 0x1b { return [last] }
  before = last_code(text[..text.size - 1])
  if before.size == 0 or last is '\r' | '\n' | 0x0f { before } else { before + [last] }
}

// Whether each of the code's bytes could stand there in a setting.
spec fn could_be_setting(code: [u8]) -> Bool {
  code.size <= 64
    and (code.size < 1 or code[0] == 0x1b)
    and (code.size < 2 or code[1] == '[')
    and every i in 2..code.size {
      '0' <= code[i] <= '?' or i == code.size - 1 and code[i] == 'm'
    }
}
