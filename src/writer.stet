// Puts the log together from masks, color settings and the text that no mask covers.
//
// A setting that's put back has new neighbors, and could spell a pattern with them, as ESC [ 0 m
// and "ango" spell "mango". So the output is scanned from each setting, until no match is under
// way.
import ./automaton { Automaton }
import ./scanner { Match, Scanner }

pub type Writer {
  pub readonly mask: List<u8>,
  scanner: Scanner? = none,  // of the latest output, while a match is under way there
}

pub fn Writer.new(mask: [u8]) -> Writer { Writer { mask } }

// No match can reach over a mask, so that ends the scan.
pub fn Writer.add_mask(edit self, edit out: List<u8>) {
  out.extend(@mask)
  @scanner = none
}

// Adds a setting after a mask or another setting, unless a match would end in it.
pub fn Writer.add_setting(edit self, patterns: Automaton, setting: [u8], edit out: List<u8>) {
  var trial = @scanner else Scanner.new(patterns)
  for byte in setting {
    if ends_match(edit trial, patterns, byte) { return }
  }

  out.extend(setting)
  @scanner = trial
  @stop_if_settled(patterns)
}

// Adds text that has no match of its own. A byte that would finish one that began in a setting
// gets a mask, since it's too late to leave the setting out.
pub fn Writer.add_text(edit self, patterns: Automaton, text: [u8], edit out: List<u8>) {
  var at = 0
  while at < text.size and @scanner is not none {
    @add_scanned(patterns, text[at], edit out)
    at += 1
  }

  out.extend(text[at..])
}

fn Writer.add_scanned(edit self, patterns: Automaton, byte: u8, edit out: List<u8>) {
  edit scanning = @scanner else panic("the output isn't being scanned")
  if ends_match(edit scanning, patterns, byte) { return @add_mask(edit out) }
  out.push(byte)
  @stop_if_settled(patterns)
}

fn Writer.stop_if_settled(edit self, patterns: Automaton) {
  if @scanner is some(scanning) and scanning.undecided_from(patterns) == scanning.position {
    @scanner = none
  }
}

// Scans one more byte, and returns whether a match ends with it.
fn ends_match(edit scanning: Scanner, patterns: Automaton, byte: u8) -> Bool {
  var found = List<Match>()
  scanning.step(patterns, byte, edit found)
  not found.is_empty()
}
