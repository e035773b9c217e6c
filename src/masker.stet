// Masks patterns in a stream that arrives in chunks.
import ./automaton { Automaton, Pattern }
import ./scanner { Scanner }
import ./spans { Span }
import ./tail { Tail }

// A partial match may stretch over this much of the stream. That's room for a few color codes
// around every byte, and for a long run of blank lines besides.
const base_tail = 64 * 1024
const tail_per_pattern_byte = 64

pub type Masker { patterns: Automaton, scanner: Scanner, tail: Tail, max_tail: Int }

pub fn Masker.new(take patterns: List<Pattern>, owner_count: Size, mask: [u8]) -> Masker {
  require patterns.all(pattern => pattern.owner < owner_count)

  compiled = Automaton.new(patterns)
  Masker {
    scanner: Scanner.new(compiled),
    tail: Tail.new(mask, owner_count),
    max_tail: base_tail + tail_per_pattern_byte * compiled.longest,
    patterns: compiled,
  }
}

// Takes the next chunk, and adds to `out` all that no later byte could change.
pub fn Masker.feed(edit self, chunk: [u8], edit out: List<u8>) {
  @tail.append(chunk)
  for byte in chunk { @step(byte) }
  @tail.release(@scanner.undecided_from(@patterns), edit out)
}

// Ends the stream, so that nothing can become a match any more. Returns, for each owner, how many
// masks hid one of its patterns.
pub fn Masker.finish(take self, edit out: List<u8>) -> List<Int> {
  @tail.release(@scanner.position, edit out)
  @tail.counts()
}

// Whether a text that has no noise contains a pattern. The text is no part of the stream.
pub fn Masker.has_pattern_in(self, text: [u8]) -> Bool { @patterns.occurs_in(text) }

fn Masker.step(edit self, byte: u8) {
  end = @scanner.position + 1
  @scanner.step(@patterns, byte, (start, owner) => @tail.hide(Span { start, end }, owner))

  // Noise can stretch a partial match without end. Releasing it could show most of a secret, so
  // it's masked instead. The scanner carries on, and if the match is completed, the mask grows over
  // it.
  start = @scanner.undecided_from(@patterns)
  if end - start > @max_tail { @tail.hide_uncounted(Span { start, end }) }
}
