// The stretches of the stream that are to be masked, with one span for each mask.

pub data Span { start: Int, end: Int } where start < end

pub type Spans { pub readonly list: List<Span> = [] }
  // The spans are in order, and no two overlap.
  claim every later in 0..@list.size {
    every earlier in 0..later { @list[earlier].end <= @list[later].start }
  }

pub fn Spans.new() -> Spans { Spans {} }

spec fn is_within(inner: Span, outer: Span) -> Bool {
  outer.start <= inner.start and inner.end <= outer.end
}

// Adds a match, merges it with the spans that it overlaps, and returns the span that now covers it.
// Matches have to come in the order of their ends.
pub fn Spans.cover(edit self, found: Span) -> Span {
  require if @list.last() is some(last) { last.end <= found.end }

  // One span covers the whole match, and nothing that was covered is uncovered.
  claim @list.last() == result and is_within(found, result)
  claim every i, span in old @list {
    if span.end <= found.start {
      i < @list.size and @list[i] == span
    } else {
      is_within(span, result)
    }
  }

  // Nothing else is covered.
  claim @list.size - 1 <= (old @list).size
    and @list[..@list.size - 1] == (old @list)[..@list.size - 1]
  claim result.end == found.end
  claim result.start == found.start
    or any span in old @list { span.start == result.start and span.end > found.start }

  var kept = @list.size
  while kept > 0 and @list[kept - 1].end > found.start { kept -= 1 }

  start = if kept < @list.size { min(@list[kept].start, found.start) } else { found.start }
  merged = Span { start, end: found.end }
  @list.truncate(kept)
  @list.push(merged)
  merged
}

// Forgets the spans that end by this position, which a match that starts there can't overlap.
pub fn Spans.forget_before(edit self, position: Int) {
  claim @list == (old @list).last_items(@list.size)
  claim every i, span in old @list {
    (span.end <= position) == (i < (old @list).size - @list.size)
  }

  @list.remove_range(0, @list.find_where(span => span.end > position) else @list.size)
}

test "matches merge if they overlap, and not if they only touch" {
  var spans = Spans.new()
  for (start, end) in [(0, 2), (2, 4), (5, 6), (7, 8), (3, 9)] {
    _ = spans.cover(Span { start, end })
  }

  expect spans.list == [Span { start: 0, end: 2 }, Span { start: 2, end: 9 }]
  spans.forget_before(8)
  expect spans.list == [Span { start: 2, end: 9 }]
}
