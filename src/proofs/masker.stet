// Why the masker hides just what it has to, although its scanner skips most of the stream.
part of masker

spec fn Search.rules(self, tail: Tail, max_tail: Int) -> Rules {
  Rules { patterns: @automaton.patterns, mask: tail.writer.mask, max_tail }
}

spec fn is_covered(hidden: [Span], start: Int, end: Int) -> Bool {
  any span in hidden { span.start <= start and end <= span.end }
}

// Whether all that has to be hidden in the text is, and nothing else.
spec fn hides_exactly(rules: Rules, text: [u8], hidden: [Span]) -> Bool {
  (every span in hidden {
    0 <= span.start and span.end <= text.size and rules.must_hide(text[span.start..span.end])
  })
    and every end in 1..=text.size {
      every start in 0..end {
        not rules.must_hide(text[start..end]) or is_covered(hidden, start, end)
      }
    }
}

proof fn log_is_expected(rules: Rules, text: [u8], hidden: [Span], size: Int) {
  require hides_exactly(rules, text, hidden)
  claim masked_stream.masked(text, hidden, rules.patterns, rules.mask, size)
    == rules.log(text, size)
  claim size > text.size
    or masked_stream.mask_start(hidden, size - 1) == rules.mask_start(text, size - 1)
  decreases size

  if 0 < size <= text.size {
    log_is_expected(rules, text, hidden, size - 1)
    prove masked_stream.is_hidden(hidden, size - 1) == rules.hides(text, size - 1, size - 1)
    prove masked_stream.is_joined(hidden, size - 1) == rules.hides(text, size - 2, size - 1)
  }
}

proof fn matches_are_hidden(rules: Rules, text: [u8], hidden: [Span]) {
  require hides_exactly(rules, text, hidden)
  claim hides_matches(rules.patterns, text, hidden)
}

// Whether nothing that begins at `start` and ends after `position` matters, now or later.
spec fn is_over(rules: Rules, stream: [u8], start: Int, position: Int) -> Bool {
  0 <= start < position <= stream.size
    and not could_grow(rules.patterns, stream[start..])
    and every end in position + 1..=stream.size { not rules.must_hide(stream[start..end]) }
}

// Whether the search has done its job up to the scanner's position.
spec fn Search.has_done(self, rules: Rules, stream: [u8], hidden: [Span], undecided: Int) -> Bool {
  @scanner.text.is_prefix_of(stream)
    and @scanner.position == @scanner.text.size
    and 0 <= @scanner.resumed_at <= undecided <= @scanner.position
    and hides_exactly(rules, @scanner.text, hidden)
    and could_grow(rules.patterns, @scanner.since(undecided))
    and (every start in @scanner.resumed_at..undecided {
      not could_grow(rules.patterns, @scanner.since(start))
    })
    and every start in 0..@scanner.resumed_at { is_over(rules, stream, start, @scanner.position) }
}

proof fn stays_over(rules: Rules, stream: [u8], start: Int, position: Int) {
  require 0 <= start < position <= stream.size,
    not could_grow(rules.patterns, stream[start..position])
  claim is_over(rules, stream, start, position)
}

proof fn resumes(
  rules: Rules,
  search: Search,
  was: [u8],
  stream: [u8],
  hidden: [Span],
  undecided: Int,
) {
  require search.has_done(rules, was, hidden, undecided),
    search.scanner.text == was,
    was.is_prefix_of(stream)
  claim search.has_done(rules, stream, hidden, undecided)

  prove every start in 0..search.scanner.resumed_at { is_over(rules, stream, start, was.size) } by {
    stays_over(rules, stream, start, was.size)
  }
}

// Until noise may begin, a text is read as it is, unless it starts with noise.
proof fn reads_as_it_is(text: [u8]) {
  require every i in 1..text.size { not noise.can_begin_with(text[i]) }
  claim reading(text).starts_with_noise
    or reading(text).kept == text
      and (reading(text).code_size == 0 or reading(text).code_size == text.size)
  decreases text.size

  if text.size > 0 { reads_as_it_is(text[..text.size - 1]) }
}

// The prefilter flags the start of all that has to be hidden, and of all that could still grow.
proof fn is_flagged(rules: Rules, text: [u8], start: Int, end: Int) {
  require 0 <= start < end <= text.size
  require every pattern in rules.patterns { pattern.bytes.size <= rules.max_tail }
  require rules.must_hide(text[start..end])
    or end == text.size and could_grow(rules.patterns, text[start..end])
  claim any pattern in rules.patterns { may_start(text, start, pattern.bytes) }

  stretch = text[start..end]
  size = 1 + (stretch[1..].find_where(byte => noise.can_begin_with(byte)) else stretch.size - 1)
  plain = stretch[..size]

  reads_as_it_is(plain)
  if size < stretch.size {
    matching.has_grown(rules.patterns, stretch, size)
  } else {
    prove plain == stretch
  }

  is_whole = size == stretch.size and is_match(rules.patterns, stretch)
  prove is_whole or start + size == text.size or noise.can_begin_with(text[start + size])
}

spec fn is_unflagged(rules: Rules, text: [u8], at: Int) -> Bool {
  every pattern in rules.patterns { not may_start(text, at, pattern.bytes) }
}

proof fn unflagged_is_over(rules: Rules, stream: [u8], base: Int, start: Int) {
  require 0 <= base <= start < stream.size, is_unflagged(rules, stream[base..], start - base)
  require every pattern in rules.patterns { pattern.bytes.size <= rules.max_tail }
  claim not could_grow(rules.patterns, stream[start..])
  claim every end in start + 1..=stream.size { not rules.must_hide(stream[start..end]) }

  prove every end in start + 1..=stream.size {
    not rules.must_hide(stream[start..end])
      and (end < stream.size or not could_grow(rules.patterns, stream[start..end]))
  } by {
    if rules.must_hide(stream[start..end])
        or end == stream.size and could_grow(rules.patterns, stream[start..end]) {
      is_flagged(rules, stream[base..], start - base, end - base)
    }
  }
}

proof fn skips(
  rules: Rules,
  was: Search,
  now: Search,
  stream: [u8],
  hidden: [Span],
  base: Int,
  undecided: Int,
) {
  spec to = now.scanner.position

  require was.has_done(rules, stream, hidden, undecided), 0 <= base <= undecided
  require was.scanner.position <= to <= stream.size,
    now.scanner.text == stream[..to],
    now.scanner.resumed_at == to
  require every pattern in rules.patterns { pattern.bytes.size <= rules.max_tail }
  require every at in undecided - base..to - base { is_unflagged(rules, stream[base..], at) }

  claim now.has_done(rules, stream, hidden, to)

  position = was.scanner.position
  prove every start in 0..to {
    is_over(rules, stream, start, max(position, start + 1))
      and (start < position or not rules.must_hide(stream[start..start + 1]))
  } by {
    if start >= undecided {
      unflagged_is_over(rules, stream, base, start)
    } else if start >= was.scanner.resumed_at {
      stays_over(rules, stream, start, position)
    }
  }
}

// What matters after one more byte begins where the text was undecided, or later.
proof fn nothing_goes_back(rules: Rules, was: Search, now: Scanner, undecided: Int, byte: u8) {
  require was.scanner.position == was.scanner.text.size,
    0 <= was.scanner.resumed_at <= undecided <= was.scanner.position
  require every start in was.scanner.resumed_at..undecided {
    not could_grow(rules.patterns, was.scanner.since(start))
  }

  require now.text == was.scanner.text + [byte]
  claim every start in was.scanner.resumed_at..undecided {
    not could_grow(rules.patterns, now.since(start))
      and not is_match(rules.patterns, now.since(start))
  }
}

// Whether the spans that were added all end with the text, and have to be hidden.
spec fn has_added_spans(rules: Rules, text: [u8], was: [Span], now: [Span]) -> Bool {
  was.is_prefix_of(now) and every i in was.size..now.size {
    0 <= now[i].start and now[i].end == text.size and rules.must_hide(text[now[i].start..])
  }
}

proof fn steps(
  rules: Rules,
  was: Search,
  now: Search,
  stream: [u8],
  were_hidden: [Span],
  hidden: [Span],
  undecided: Int,
  next: Int,
) {
  spec to = now.scanner.position

  require was.has_done(rules, stream, were_hidden, undecided),
    to == was.scanner.position + 1,
    to <= stream.size
  require now.scanner.text == stream[..to], now.scanner.resumed_at == was.scanner.resumed_at
  require has_added_spans(rules, now.scanner.text, were_hidden, hidden)
  require every start in now.scanner.resumed_at..to {
    not rules.must_hide(now.scanner.since(start)) or is_covered(hidden, start, to)
  }

  require now.scanner.resumed_at <= next <= to, could_grow(rules.patterns, now.scanner.since(next))
  require every start in now.scanner.resumed_at..next {
    not could_grow(rules.patterns, now.scanner.since(start))
  }

  claim now.has_done(rules, stream, hidden, next)

  text = now.scanner.text

  prove every end in 1..=to {
    every start in 0..end {
      not rules.must_hide(text[start..end]) or is_covered(hidden, start, end)
    }
  }
}
