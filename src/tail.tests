fn tail_with(text: Str) -> Tail {
  var tail = Tail.new("*", 1, proof_only([]))
  tail.append(text)
  tail
}

test "a mask goes out as soon as its start is certain, and can still grow" {
  var tail = tail_with("abcdefgh"), out = List<u8>()
  tail.hide(Span { start: 1, end: 4 }, 0)
  tail.release(Automaton.new([]), 1, edit out)
  expect out == "a*".bytes and tail.held == "efgh".bytes

  tail.hide(Span { start: 3, end: 6 }, 0)
  tail.release(Automaton.new([]), 8, edit out)
  expect out == "a*gh".bytes and tail.counts() == [1]
}

test "a setting goes out when the mask has grown over all of it" {
  var tail = tail_with("a\u{1b}[1mb."), out = List<u8>()
  tail.hide(Span { start: 0, end: 3 }, 0)
  tail.release(Automaton.new([]), 0, edit out)
  expect out == "*".bytes

  tail.hide(Span { start: 0, end: 6 }, 0)
  tail.release(Automaton.new([]), 0, edit out)
  expect out == "*\u{1b}[1m".bytes
}
