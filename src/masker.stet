// Masks patterns in a stream that arrives in chunks.
import ./automaton { Automaton, Pattern }
import ./scanner { Scanner }
import ./spans { Span }
import ./tail { Tail }

pub type Masker { patterns: Automaton, scanner: Scanner, tail: Tail }

pub fn Masker.new(take patterns: List<Pattern>, owner_count: Size, mask: [u8]) -> Masker {
  require patterns.all(pattern => pattern.owner < owner_count)

  compiled = Automaton.new(patterns)
  Masker { scanner: Scanner.new(compiled), tail: Tail.new(mask, owner_count), patterns: compiled }
}

// Takes the next chunk, and adds to `out` all that no later byte could change.
pub fn Masker.feed(edit self, chunk: [u8], edit out: List<u8>) {
  @tail.append(chunk)
  for byte in chunk { @step(byte) }
  @tail.release(@scanner.undecided_from(@patterns), edit out)
}

// Ends the stream, so that nothing can become a match any more. Returns, for each owner, how many
// masks hid one of its patterns.
pub fn Masker.finish(take self, edit out: List<u8>) -> List<Int> {
  @tail.release(@scanner.position, edit out)
  @tail.counts()
}

fn Masker.step(edit self, byte: u8) {
  end = @scanner.position + 1
  @scanner.step(@patterns, byte, (start, owner) => @tail.hide(Span { start, end }, owner))
}
