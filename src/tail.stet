// The end of the stream that hasn't been written yet, and the matches that are known in it.
part proofs/tail

import ./automaton { Automaton, Pattern }
import ./colors
import ./counter { Counter }
import ./mask_choice
import ./spans { Span, Spans }
import ./writer { Writer }
import ./spec/adding
import ./spec/masked_stream { is_hidden, is_joined, mask_start, masked }
import ./spec/matching { is_match }
import ./spec/suffixes { is_suffix }

pub type Tail {
  pub readonly writer: Writer,
  pub readonly decided: Int = 0,  // no later match starts before this position
  pub readonly start: Int = 0,    // all that's before this position is written or masked
  pub readonly held: List<u8> = [],
  spans: Spans = Spans.new(),
  counter: Counter,

  // All that has come in, and every stretch that it was told to hide.
  pub readonly stream: ProofOnly<List<u8>> = proof_only([]),
  pub readonly hidden: ProofOnly<List<Span>> = proof_only([]),
}
  // What has gone out is the start of the masked stream, and the rest is held.
  claim 0 <= @decided <= @start <= @stream.size
  claim has_written(@writer, @stream, @hidden, @start) and @held == @stream[@start..]

  // Where the text isn't decided, the spans stand for all that's hidden.
  claim every at in @decided..=@stream.size {
    is_hidden(@hidden, at) == is_hidden(@spans.list, at)
      and is_joined(@hidden, at) == is_joined(@spans.list, at)
  }
  claim every span in @hidden { 0 <= span.start and span.end <= @stream.size }
  claim every span in @spans.list { @decided < span.end <= @stream.size }

  // Only a mask is written ahead of the decided text.
  claim @start == @decided
    or @spans.list.size > 0 and @spans.list[0].start <= @decided and @start <= @spans.list[0].end

pub fn Tail.new(mask: [u8], owner_count: Size, patterns: ProofOnly<List<Pattern>>) -> Tail {
  proved require mask_choice.is_safe(mask, patterns) and mask_choice.is_never_noise(mask)
  claim result.writer.mask == mask
    and result.stream == []
    and result.hidden == []
    and result.writer.written == []

  Tail { writer: Writer.new(mask, patterns), counter: Counter.new(owner_count) }
}

// The position after the last byte that has come in.
pub fn Tail.end(self) -> Int { @start + @held.size }

pub fn Tail.append(edit self, chunk: [u8]) {
  claim @stream == old @stream + chunk

  proof stays_written(@writer, @stream, @hidden, @stream + chunk, @hidden, @start)
  @held.extend(chunk)
  @stream = proof_only(@stream + chunk)
}

// Masks a match. Matches have to come in the order of their ends.
pub fn Tail.hide(edit self, found: Span, owner: u32) {
  proved require @decided <= found.start and found.end <= @stream.size
  claim @hidden == old @hidden + [found]

  mask = @hide_uncounted(found)
  @counter.add_match(found, owner, mask)
}

// Masks a stretch that needn't be a match, and returns the span of the mask that now covers it.
pub fn Tail.hide_uncounted(edit self, span: Span) -> Span {
  proved require @decided <= span.start and span.end <= @stream.size
  claim @hidden == old @hidden + [span]

  proof stays_written(@writer, @stream, @hidden, @stream, @hidden + [span], @start)
  @hidden = proof_only(@hidden + [span])
  @spans.cover(span)
}

// Writes all that it can, given that no later match will start before `undecided_from`.
//
// A mask is written as soon as its start is certain. Its span is kept while it can still grow, and
// the bytes that it grows over are dropped, but for their color settings. Those are written at
// once, since one mask may cover any number of them.
pub fn Tail.release(edit self, automaton: Automaton, undecided_from: Int, edit out: List<u8>) {
  proved require @decided <= undecided_from <= @stream.size
  proved require @writer.follows(automaton) and hides_matches(@writer.patterns, @stream, @hidden)
  claim @decided == undecided_from
  claim @writer.follows(automaton) and @writer.mask == old @writer.mask
  claim @writer.has_added(old @writer.written, old out, out)
  claim every end: Int {
    if (old self).would_release(undecided_from, end) { end <= @start }
  }

  var done = @start
  for i, span in @spans.list {
    invariant @start <= done <= @stream.size
    invariant if i == 0 {
      done == @start
    } else {
      done == @spans.list[i - 1].end and @spans.list[i - 1].start <= undecided_from
    }

    invariant has_written(@writer, @stream, @hidden, done)
      and @writer.follows(automaton)
      and @writer.mask == old @writer.mask
    invariant @writer.has_added(old @writer.written, old out, out)

    if span.start > undecided_from { break }
    if span.start >= done {
      proof writes_text(@writer, @stream, @hidden, done, span.start)
      @writer.add_text(automaton, @held[done - @start..span.start - @start], edit out)
      @writer.add_mask(edit out)
      done = span.start
      prove is_hidden(@hidden, span.start) and not is_joined(@hidden, span.start)
    }

    proof writes_covered(@writer, @stream, @hidden, done, span.end)
    @writer.add_covered(automaton, @held[done - @start..span.end - @start], edit out)
    @counter.count_mask(span)
    done = span.end
  }

  if done < undecided_from {
    proof writes_text(@writer, @stream, @hidden, done, undecided_from)
    @writer.add_text(automaton, @held[done - @start..undecided_from - @start], edit out)
    done = undecided_from
  }

  @spans.forget_before(undecided_from)
  @held.remove_range(0, done - @start)
  @start = done
  @decided = undecided_from
}

// Whether the writer has been given the first `size` bytes of the stream, and can go on from there.
spec fn has_written(writer: Writer, stream: [u8], hidden: [Span], size: Int) -> Bool {
  0 <= size <= stream.size
    and writer.written == masked(stream, hidden, writer.patterns, writer.mask, size)
    and is_suffix(writer.unscanned(), stream[..size])
    and (every at in size - writer.unscanned().size..size { not is_hidden(hidden, at) })
    and (size == 0
      or not is_hidden(hidden, size - 1)
      or writer.settings.text == stream[mask_start(hidden, size - 1)..size])
}

// Whether every match in the stream begins under a mask.
pub spec fn hides_matches(patterns: [Pattern], stream: [u8], hidden: [Span]) -> Bool {
  opaque
  every end in 1..=stream.size {
    every start in 0..end {
      not is_match(patterns, stream[start..end]) or is_hidden(hidden, start)
    }
  }
}

// Whether a release would be sure to leave nothing held before `end`.
pub spec fn Tail.would_release(self, undecided_from: Int, end: Int) -> Bool {
  end <= max(@start, undecided_from)
    or any span in @hidden { span.start <= undecided_from and end <= span.end }
}

// Whether no text has come in or gone out since, and all that was hidden still is.
pub spec fn Tail.has_only_hidden_more(self, was: Tail) -> Bool {
  was.hidden.is_prefix_of(@hidden)
    and @stream == was.stream
    and identical(@writer, was.writer)
    and @decided == was.decided
    and @start == was.start
}

// For each owner, how many of the masks that were written hide one of its patterns.
pub fn Tail.counts(self) -> List<Int> { @counter.counts() }
