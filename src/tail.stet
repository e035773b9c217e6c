// The end of the stream that hasn't been written yet, and the matches that are known in it.
import ./spans { Span, Spans }

// A match that's waiting to be counted. Until its mask is written, a later match may still merge
// that mask with others.
type Hit { end: Int, owner: u32 }

type Tally {
  masks: Int = 0,  // how many have hidden this owner
  last_mask_start: Int = -1,
  last_hit_end: Int = 0,
}

pub type Tail {
  mask: List<u8>,
  pub readonly start: Int = 0,  // all that's before this position is written or masked
  pub readonly held: List<u8> = [],
  spans: Spans = Spans.new(),
  hits: Deque<Hit> = Deque(),
  tallies: List<Tally>,
}

pub fn Tail.new(mask: [u8], owner_count: Size) -> Tail {
  Tail { mask, tallies: List.filled(owner_count, Tally {}) }
}

pub fn Tail.append(edit self, chunk: [u8]) { @held.extend(chunk) }

// Masks a match. Matches have to come in the order of their ends.
pub fn Tail.hide(edit self, found: Span, owner: u32) {
  merged = @spans.cover(found)
  edit tally = @tallies[owner]
  if tally.last_hit_end <= merged.start {
    tally.last_hit_end = found.end
    @hits.push_back(Hit { end: found.end, owner })
  }
}

// Masks a stretch that isn't known to be a match.
pub fn Tail.hide_uncounted(edit self, span: Span) { _ = @spans.cover(span) }

// Writes all that it can, given that no later match will start before `undecided_from`.
//
// A mask is written as soon as its start is certain. Its span is kept while it can still grow, and
// the bytes that it grows over are just dropped.
pub fn Tail.release(edit self, undecided_from: Int, edit out: List<u8>) {
  var done = @start
  for span in @spans.list {
    if span.start > undecided_from { break }
    if span.start >= done {
      out.extend(@held[done - @start..span.start - @start])
      out.extend(@mask)
    }

    count_hits(span, edit @hits, edit @tallies)
    done = span.end
  }

  if done < undecided_from {
    out.extend(@held[done - @start..undecided_from - @start])
    done = undecided_from
  }

  @spans.forget_before(undecided_from)
  @held.remove_range(0, done - @start)
  @start = done
}

// For each owner, how many of the masks that were written hide one of its patterns.
pub fn Tail.counts(self) -> List<Int> { @tallies.map(tally => tally.masks) }

fn count_hits(mask: Span, edit hits: Deque<Hit>, edit tallies: [Tally]) {
  while hits.first() is some(hit) and hit.end <= mask.end {
    edit tally = tallies[hit.owner]
    if tally.last_mask_start != mask.start { tally.masks += 1 }
    tally.last_mask_start = mask.start
    hits.pop_front()
  }
}
