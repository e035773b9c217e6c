import random
import ./helpers { pick }
import ./model

// The patterns belong to two owners in turn.
fn masker_for(patterns: [List<u8>]) -> Masker {
  owned = List.filled_by(patterns.size, i => Pattern { bytes: patterns[i], owner: u32(i % 2) })
  Masker.new(owned, 2, "***")
}

// The input has a | between reads, and the result has one after the output of each read.
fn run(patterns: Str, reads: Str) -> (Text, List<Int>) {
  var masker = masker_for(patterns.words().map(word => copy word.bytes)), out = List<u8>()
  for chunk in reads.split('|') {
    masker.feed(chunk, edit out)
    out.push('|')
  }

  counts = masker.finish(edit out)
  (out.into_text_lossy(), counts)
}

test run {
  "", "a|b"                           => ("a|b|", [0, 0])
  "secret", "a sec|ret b"             => ("a |*** b|", [1, 0])
  "secret", "a sec|ond"               => ("a |second|", [0, 0])
  "secret", "a sec"                   => ("a |sec", [0, 0])
  "secret", "secretsecret"            => ("******|", [2, 0])
  "secret", "se\r|\ncr\u{1b}[|0met\n" => ("||***\u{1b}[0m\n|", [1, 0])
  "abcd cdef", "abcd|ef."             => ("***|.|", [1, 1])
  "abcd cdef", "abcd|e|."             => ("***||e.|", [1, 0])
  "b abxbc", "abxb|c"                 => ("|***|", [1, 1])
  "b abxbc", "abxb|."                 => ("|a***x***.|", [2, 0])
  "aa", "aaa|aa|."                    => ("***||.|", [1, 0])
}

// Compares the output with the model's after every read, and the counts at the end.
fn check_against_model(patterns: [List<u8>], text: [u8], read_size: Int, max_tail: Int) {
  var masker = masker_for(patterns), out = List<u8>(), fed = 0
  masker.max_tail = max_tail
  found = model.matches(text, patterns) + model.overlong(text, patterns, max_tail)
  for chunk in text.chunks(read_size) {
    masker.feed(chunk, edit out)
    fed += chunk.size
    expect masker.tail.held.size <= max_tail
    undecided = model.undecided_from(text[..fed], patterns)
    expect out
      == model.output(text[..fed], found.filter(each => each.end <= fed), undecided, patterns)
  }

  counts = masker.finish(edit out)
  expect out == model.output(text, found, text.size, patterns)
  expect model.matches(out, patterns).is_empty()
  expect counts == List.filled_by(2, owner => model.mask_count(found, i => i % 2 == owner))
}

// These few pieces make whole codes, broken codes and patterns that look like parts of codes.
const pieces: List<Text> = ["a", "a", "b", "m", "m", "1", "B", "[", "\u{1b}"]

const noises: List<Text> = [
  "\n",
  "\r\n",
  "\u{1b}[m",
  "\u{1b}[1m",
  "\u{1b}[1B",
  "\u{1b}(B",
  "\u{f}",
  "\u{1b}[",
  "\u{1b}[1",
]

fn random_patterns(edit rng: random.Rng) -> List<List<u8>> {
  shortest = 1 + rng.below(5)
  List.filled_by(1 + rng.below(4), _ => {
    List.filled_by(shortest + rng.below(3), _ => pick(edit rng, pieces)[0])
  })
}

// Whole and partial copies of the patterns, with noise in them and stray bytes between them. Half
// of the texts are then wrapped, with no regard for their codes.
fn random_text(edit rng: random.Rng, patterns: [List<u8>], size: Int) -> List<u8> {
  var text = List<u8>()
  while text.size < size {
    pattern = patterns[rng.below(patterns.size)]
    for byte in pattern[if rng.below(3) == 0 { rng.below(pattern.size) } else { 0 }..] {
      while rng.below(4) == 0 { text.extend(pick(edit rng, noises)) }
      if rng.below(12) == 0 { break }
      text.push(byte)
    }

    while rng.below(2) == 0 { text.extend(pick(edit rng, pieces)) }
  }

  if rng.below(2) == 0 { text } else { text.chunks(1 + rng.below(9)).list().join("\n") }
}

test "agrees with the model after every read" (seed: u32) {
  var rng = random.new(seed)
  for _ in 0..5 {
    patterns = random_patterns(edit rng)
    text = random_text(edit rng, patterns, 40)
    max_tail = if rng.below(2) == 0 { 8 + rng.below(8) } else { 1000 }
    for read_size in [1, 2 + rng.below(12), text.size] {
      check_against_model(patterns, text, read_size, max_tail)
    }
  }
}

const setting_ends: List<Text> = ["1", "m", "m", "1m", "[m", "[1m"]

// Other random texts seldom have the rest of a pattern just after a mask.
test "agrees with the model where a setting that's put back begins a pattern" (seed: u32) {
  var rng = random.new(seed), text = List<u8>()
  var patterns: List<List<u8>> = [copy "xy".bytes]
  for _ in 0..3 {
    rest = List.filled_by(1 + rng.below(3), _ => pick(edit rng, pieces)[0])
    patterns.push(concat([pick(edit rng, setting_ends), rest]))
    text.push('x')
    for _ in 0..4 { text.extend(pick(edit rng, noises[..7])) }
    text.push('y')
    text.extend(random_text(edit rng, [rest], 1))
  }

  for read_size in [1, text.size] { check_against_model(patterns, text, read_size, 1000) }
}

test "endless noise inside a secret is neither held nor a way to leak it" {
  (opening, filler, closing) = each(("", "\n", ""), ("", "\u{1b}[0m", ""), ("\u{1b}[", "1;", "m"))
  var masker = masker_for([copy "mysecret".bytes]), out = List<u8>()
  masker.feed("a mysecre{opening}", edit out)
  for _ in 0..8 {
    masker.feed(filler.repeat(10_000 / filler.size), edit out)
    expect masker.tail.held.size <= 65_536 + 64 * 8
  }

  masker.feed("{closing}t b", edit out)
  expect masker.finish(edit out) == [1, 0]
  settings = if filler == "\u{1b}[0m" { filler.repeat(20_000) } else { "" }
  expect out == "a ***{settings} b".bytes
}

test "the settings under a mask that keeps growing aren't held" {
  var masker = masker_for([copy "aa".bytes]), out = List<u8>()
  masker.feed("a", edit out)
  for count in 1..=100 {
    masker.feed("\u{1b}[1ma", edit out)
    expect out == "***{"\u{1b}[1m".repeat(count)}".bytes
  }
}

test "innocent text is unchanged up to the bound, and masked beyond it" {
  blank_lines = "\n".repeat(65_536 + 64 * 6 - 3)
  expect run("secret", "sec{blank_lines}|ond") == ("|sec{blank_lines}ond|", [0, 0])
  expect run("secret", "sec{blank_lines}\n|ond") == ("***|ond|", [0, 0])
}

// The model is too slow for a text that fills many of the prefilter's blocks.
test "skipping ahead gives the same result as scanning every byte" (seed: u32) {
  var rng = random.new(seed)
  patterns = random_patterns(edit rng)
  text = random_text(edit rng, patterns, 3000)

  var plain = masker_for(patterns), expected = List<u8>()
  plain.tail.append(text)
  for byte in text {
    _ = plain.search.step(byte, plain.max_tail, edit plain.tail, proof_only(0))
  }

  var fast = masker_for(patterns), out = List<u8>()
  for chunk in text.chunks(1 + rng.below(1000)) { fast.feed(chunk, edit out) }

  expect fast.finish(edit out) == plain.finish(edit expected)
  expect out == expected
}
