// With only three letters, patterns often overlap, repeat and contain each other.
type Letter = u8 where it <= 2
type Word = List<Letter> where 1 <= it.size <= 5

fn bytes_of(letters: [Letter]) -> List<u8> { letters.map(letter => u8(letter * 127)) }

// Calls `found` with the size and the owner of each pattern that ends here, longest first.
fn Automaton.each_match(self, state: State, found: fn(Int, u32)) {
  var matched = @longest_match(state)
  while matched != root {
    for owner in @owners_of(matched) { found(@size_of(matched), owner) }
    matched = @shorter_match(matched)
  }
}

test "finds what a plain search finds" (words: List<Word>, letters: List<Letter>) {
  patterns = List.filled_by(words.size, i => Pattern { bytes: bytes_of(words[i]), owner: u32(i) })
  automaton = Automaton.new(patterns)
  text = bytes_of(letters)
  expect automaton.occurs_in(text) == patterns.any(pattern => text.contains(pattern.bytes))

  var state = root
  for at, byte in text {
    state = automaton.next(state, byte)
    seen = text[..at + 1]

    var found = List<(Int, u32)>(), expected = List<(Int, u32)>(), open_depth = 0
    automaton.each_match(state, (size, owner) => found.push((size, owner)))
    for pattern in patterns {
      if seen.ends_with(pattern.bytes) { expected.push((pattern.bytes.size, pattern.owner)) }
      for size in 0..pattern.bytes.size {
        if seen.ends_with(pattern.bytes[..size]) { open_depth = max(open_depth, size) }
      }
    }

    expect found.sorted() == expected.sorted()
    expect automaton.open_depth(state) == open_depth
  }
}

test "a state can have a child for every byte" {
  automaton = Automaton.new(List.filled_by(256, i => Pattern { bytes: [7, u8(i)], owner: u32(i) }))
  for i in 0..256 {
    var owners = List<u32>()
    state = automaton.next(automaton.next(root, 7), u8(i))
    automaton.each_match(state, (_, owner) => owners.push(owner))
    expect owners == [u32(i)]
  }
}
