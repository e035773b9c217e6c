// Puts the log together from masks, color settings and the text that no mask covers.
//
// A setting that's put back has new neighbors, and could spell a pattern with them, as ESC [ 0 m
// and "ango" spell "mango". So the output is scanned from each setting, until no match is under
// way.
import ./automaton { Automaton, Pattern }
import ./colors
import ./mask_choice
import ./scanner { Match, Scanner }
import ./spec/adding { ends_in_match, has_no_match, is_settled }
import ./spec/matching
import ./spec/suffixes { is_suffix }

pub type Writer {
  pub readonly mask: List<u8>,
  pub readonly settings: colors.Finder = colors.Finder.new(),  // reads what the latest mask covers
  scanner: Scanner? = none,  // of the output, while a match is under way there

  pub readonly patterns: ProofOnly<List<Pattern>>,

  // All that has gone out, and the same in two parts. No match can begin in the first any more.
  pub readonly written: ProofOnly<List<u8>> = proof_only([]),
  settled: ProofOnly<List<u8>> = proof_only([]),
  recent: ProofOnly<List<u8>> = proof_only([]),
}
  claim @written == @settled + @recent and is_settled(@patterns, @settled)
  claim mask_choice.is_safe(@mask, @patterns) and mask_choice.is_never_noise(@mask)

pub spec fn Writer.follows(self, automaton: Automaton) -> Bool {
  automaton.is_built()
    and automaton.patterns == @patterns
    and if @scanner is some(scanning) {
      has_scanned_all(scanning, automaton) and scanning.text == @recent
    } else {
      true
    }
}

spec fn has_scanned_all(scanning: Scanner, automaton: Automaton) -> Bool {
  scanning.follows(automaton)
    and scanning.resumed_at == 0
    and scanning.position == scanning.text.size
}

// The text that has gone out since the latest mask or scan.
pub spec fn Writer.unscanned(self) -> [u8] {
  if @scanner is none { @recent } else { [] }
}

// Whether `out` has gained just what has been written since.
pub spec fn Writer.has_added(self, was_written: [u8], was_out: [u8], out: [u8]) -> Bool {
  was_written.is_prefix_of(@written) and out == was_out + @written[was_written.size..]
}

pub fn Writer.new(mask: [u8], patterns: ProofOnly<List<Pattern>>) -> Writer {
  proved require mask_choice.is_safe(mask, patterns) and mask_choice.is_never_noise(mask)
  claim result.mask == mask and result.patterns == patterns and result.written == []

  Writer { mask, patterns }
}

// No match can reach over a mask, so that ends the scan.
pub fn Writer.add_mask(edit self, edit out: List<u8>) {
  claim @written == old @written + @mask and out == old out + @mask
  claim @unscanned() == [] and @settings.text == []

  proof adding.adds_mask(@patterns, @mask, @written)
  out.extend(@mask)
  @settings.restart()
  @scanner = none
  @written = proof_only(@written + @mask)
  @settled = @written
  @recent = proof_only([])
}

// Takes more of the text that the latest mask covers, and adds the settings that end in it.
pub fn Writer.add_covered(edit self, automaton: Automaton, covered: [u8], edit out: List<u8>) {
  spec done = (old @settings.text).size
  proved require @follows(automaton) and @unscanned() == []
  claim @follows(automaton) and @unscanned() == [] and @has_added(old @written, old out, out)
  claim @settings.text == old @settings.text + covered
  claim @written == adding.with_settings(@patterns, old @written, @settings.text, done)

  for byte in covered {
    if @settings.step(byte) { @add_setting(automaton, edit out) }
  }
}

// Adds the setting that was just found, unless a match would end in it.
fn Writer.add_setting(edit self, automaton: Automaton, edit out: List<u8>) {
  proved require @follows(automaton) and @unscanned() == []
  claim @follows(automaton) and @unscanned() == [] and @has_added(old @written, old out, out)
  claim @written == adding.with_setting(@patterns, old @written, @settings.code)

  setting = @settings.code
  var trial = @scanner else Scanner.new(automaton)
  for at, byte in setting {
    invariant every size in 1..=at { not ends_in_match(@patterns, @written + setting[..size]) }

    proof adding.follows_settled(@patterns, @settled, trial.text + [byte])
    prove @written + setting[..at + 1] == @settled + (trial.text + [byte])
    if ends_match(edit trial, automaton, byte) { return }
  }

  out.extend(setting)
  @written = proof_only(@written + setting)
  @recent = trial.text
  @scanner = trial
  @stop_if_settled(automaton)
}

// Adds text that has no match of its own. A byte that would finish one that began in a setting
// gets a mask, since it's too late to leave the setting out.
pub fn Writer.add_text(edit self, automaton: Automaton, text: [u8], edit out: List<u8>) {
  proved require @follows(automaton) and has_no_match(@patterns, @unscanned() + text)
  claim @follows(automaton) and @has_added(old @written, old out, out)
  claim @written == adding.with_text(@patterns, @mask, old @written, text)
  claim is_suffix(@unscanned(), (old self).unscanned() + text)

  var at = 0
  while at < text.size and @scanner is not none {
    invariant @written == adding.with_text(@patterns, @mask, old @written, text[..at])
    invariant @unscanned() == (old self).unscanned() and (at == 0 or @unscanned() == [])

    @add_scanned(automaton, text[at], edit out)
    at += 1
  }

  proof adding.adds_in_two(@patterns, @mask, old @written, text, at)
  prove adding.with_text(@patterns, @mask, @written, text[at..]) == @written + text[at..] by {
    if at < text.size {
      whole = @recent + text
      adding.part_has_no_match(@patterns, whole, at, whole.size)
      adding.adds_unchanged(@patterns, @mask, @settled, @recent, text[at..])
    }
  }

  out.extend(text[at..])
  @written = proof_only(@written + text[at..])
  @recent = proof_only(@recent + text[at..])
}

fn Writer.add_scanned(edit self, automaton: Automaton, byte: u8, edit out: List<u8>) {
  proved require @follows(automaton)
  claim @follows(automaton) and @unscanned() == [] and @has_added(old @written, old out, out)
  claim @written == adding.with_byte(@patterns, @mask, old @written, byte)

  proof adding.follows_settled(@patterns, @settled, @recent + [byte])
  edit scanning = @scanner else panic("the output isn't being scanned")
  if ends_match(edit scanning, automaton, byte) { return @add_mask(edit out) }
  out.push(byte)
  @written = proof_only(@written + [byte])
  @recent = proof_only(@recent + [byte])
  @stop_if_settled(automaton)
}

fn Writer.stop_if_settled(edit self, automaton: Automaton) {
  proved require @follows(automaton) and @unscanned() == []
  claim @follows(automaton) and @unscanned() == []

  if @scanner is some(scanning) and scanning.undecided_from(automaton) == scanning.position {
    proof adding.follows_settled(@patterns, @settled, @recent)
    @scanner = none
    @settled = @written
    @recent = proof_only([])
  }
}

// Scans one more byte, and returns whether a match ends with it.
fn ends_match(edit scanning: Scanner, automaton: Automaton, byte: u8) -> Bool {
  proved require has_scanned_all(scanning, automaton)
  claim has_scanned_all(scanning, automaton) and scanning.text == old scanning.text + [byte]
  claim result == ends_in_match(automaton.patterns, scanning.text)

  var found = List<Match>()
  scanning.step(automaton, byte, edit found)
  prove if found.size > 0 {
    0 <= found[0].start < scanning.text.size
      and matching.is_match(automaton.patterns, scanning.text[found[0].start..])
  }

  not found.is_empty()
}
