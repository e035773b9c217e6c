// Puts the log together from masks, color settings and the text that no mask covers.
//
// A setting that's put back has new neighbors, and could spell a pattern with them, as ESC [ 0 m
// and "ango" spell "mango". So the output is scanned from each setting, until no match is under
// way.
import ./automaton { Automaton }
import ./colors
import ./scanner { Match, Scanner }

pub type Writer {
  pub readonly mask: List<u8>,
  settings: colors.Finder = colors.Finder.new(),  // has read what the latest mask covers
  scanner: Scanner? = none,                       // of the output, while a match is under way
}

pub fn Writer.new(mask: [u8]) -> Writer { Writer { mask } }

// No match can reach over a mask, so that ends the scan.
pub fn Writer.add_mask(edit self, edit out: List<u8>) {
  out.extend(@mask)
  @settings.restart()
  @scanner = none
}

// Takes more of the text that the latest mask covers, and adds the settings that end in it.
pub fn Writer.add_covered(edit self, patterns: Automaton, covered: [u8], edit out: List<u8>) {
  for byte in covered {
    if @settings.step(byte) { @add_setting(patterns, edit out) }
  }
}

// Adds the setting that was just found, unless a match would end in it.
fn Writer.add_setting(edit self, patterns: Automaton, edit out: List<u8>) {
  var trial = @scanner else Scanner.new(patterns)
  for byte in @settings.code {
    if ends_match(edit trial, patterns, byte) { return }
  }

  out.extend(@settings.code)
  @scanner = trial
  @stop_if_settled(patterns)
}

// Adds text that has no match of its own. A byte that would finish one that began in a setting
// gets a mask, since it's too late to leave the setting out.
pub fn Writer.add_text(edit self, patterns: Automaton, text: [u8], edit out: List<u8>) {
  var at = 0
  while at < text.size and @scanner is not none {
    @add_scanned(patterns, text[at], edit out)
    at += 1
  }

  out.extend(text[at..])
}

fn Writer.add_scanned(edit self, patterns: Automaton, byte: u8, edit out: List<u8>) {
  edit scanning = @scanner else panic("the output isn't being scanned")
  if ends_match(edit scanning, patterns, byte) { return @add_mask(edit out) }
  out.push(byte)
  @stop_if_settled(patterns)
}

fn Writer.stop_if_settled(edit self, patterns: Automaton) {
  if @scanner is some(scanning) and scanning.undecided_from(patterns) == scanning.position {
    @scanner = none
  }
}

// Scans one more byte, and returns whether a match ends with it.
fn ends_match(edit scanning: Scanner, patterns: Automaton, byte: u8) -> Bool {
  var found = List<Match>()
  scanning.step(patterns, byte, edit found)
  not found.is_empty()
}
