fn span(start: Int, end: Int) -> Span { Span { start, end } }

test "masks that merge before they're written count once for each owner" {
  var counter = Counter.new(2)
  counter.add_match(span(1, 2), 0, mask: span(1, 2))
  counter.add_match(span(3, 4), 0, mask: span(3, 4))
  counter.add_match(span(0, 5), 1, mask: span(0, 5))
  counter.count_mask(span(0, 5))
  expect counter.counts() == [1, 1]
}

test "masks that only touch count apart, each when it's written" {
  var counter = Counter.new(1)
  counter.add_match(span(0, 2), 0, mask: span(0, 2))
  counter.add_match(span(2, 4), 0, mask: span(2, 4))
  counter.count_mask(span(0, 2))
  expect counter.counts() == [1]

  counter.count_mask(span(2, 4))
  expect counter.counts() == [2]
}

test "a run of overlapping matches queues one hit, and its mask counts once as it grows" {
  var counter = Counter.new(1)
  for end in 2..100 {
    counter.add_match(span(end - 2, end), 0, mask: span(0, end))
    expect counter.hits.size <= 1
    if end % 10 == 0 { counter.count_mask(span(0, end)) }
  }

  expect counter.counts() == [1]
}
