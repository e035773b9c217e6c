// Finds the color settings in the text that a mask covers.
//
// A color setting is ESC [, any parameter bytes and m. Line breaks and SI inside it are left out.
import ./noise { is_noise_byte }

const max_setting_size = 64

pub type Finder {
  pub readonly code: List<u8> = [],  // as much of a setting as the text ends with
}

pub fn Finder.new() -> Finder { Finder {} }

// Begins the text of another mask.
pub fn Finder.restart(edit self) { @code.clear() }

// Takes the next byte, and returns whether it finishes a setting.
pub inline fn Finder.step(edit self, byte: u8) -> Bool {
  if @code.is_empty() and byte != 0x1b or is_noise_byte(byte) { return false }
  if byte == 0x1b or @code.last() == 'm' { @code.clear() }
  if can_stand_at(@code.size, byte) { @code.push(byte) } else { @code.clear() }
  @code.last() == 'm'
}

// Whether a setting can have this byte at this index.
fn can_stand_at(index: Int, byte: u8) -> Bool {
  match index {
    0 => byte == 0x1b
    1 => byte == '['
    else => index < max_setting_size and byte is '0'..='?' | 'm'
  }
}
