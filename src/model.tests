// A slow and obvious masker, which tries every stretch of the text. It uses none of the program's
// code.

// The size of the color code at the start of the text, or 0 if there isn't a whole one.
fn code_size(text: [u8]) -> Int {
  if text.starts_with("\u{1b}(B") { return 3 }
  if not text.starts_with("\u{1b}[") { return 0 }
  end = text.skip(2, ascii_set("0123456789:;<=>?"))
  if end < text.size and text[end].is_letter() { end + 1 } else { 0 }
}

fn unwrapped(text: [u8]) -> List<u8> { text.filter(byte => not "\r\n\u{f}".bytes.has(byte)) }

// What's left without line breaks and SI, and then without color codes.
pub fn visible(wrapped: [u8]) -> List<u8> {
  text = unwrapped(wrapped)
  var kept = List<u8>(), at = 0
  while at < text.size {
    size = code_size(text[at..])
    if size == 0 { kept.push(text[at]) }
    at += max(size, 1)
  }

  kept
}

// Whether more text could complete a match that starts at this text's first byte, perhaps after it
// has finished a color code.
fn could_grow(text: [u8], patterns: [List<u8>]) -> Bool {
  ["", "B", "[B"].any(ending => {
    longer = concat([text, ending])
    visible(longer).size <= visible(text).size and is_partial_match(longer, patterns)
  })
}

fn is_partial_match(text: [u8], patterns: [List<u8>]) -> Bool {
  seen = visible(text)
  starts_visibly(text) and patterns.any(pattern => pattern.starts_with(seen) and pattern != seen)
}

fn starts_visibly(text: [u8]) -> Bool {
  not unwrapped(text[..1]).is_empty() and code_size(unwrapped(text)) == 0
}

// Only saves time, since a match's first byte is its pattern's.
fn starts(text: [u8], patterns: [List<u8>]) -> List<Int> {
  List.filled_by(text.size, at => at).filter(at => patterns.any(pattern => pattern[0] == text[at]))
}

pub fn undecided_from(text: [u8], patterns: [List<u8>]) -> Int {
  starts(text, patterns).first_where(start => could_grow(text[start..], patterns)) else text.size
}

// One with no pattern is a partial match that grew too long to hold.
pub data Match { start: Int, end: Int, pattern: Int? }

pub fn overlong(text: [u8], patterns: [List<u8>], max_tail: Int) -> List<Match> {
  var found = List<Match>()
  for end in max_tail..=text.size {
    start = undecided_from(text[..end], patterns)
    if end - start > max_tail { found.push(Match { start, end, pattern: none }) }
  }

  found
}

pub fn matches(text: [u8], patterns: [List<u8>]) -> List<Match> {
  var found = List<Match>()
  for start in starts(text, patterns) {
    for end in start + 1..=text.size {
      seen = visible(text[start..end])
      if not patterns.has(seen) or not starts_visibly(text[start..end]) { continue }
      if visible(text[start..end - 1]).size >= seen.size { continue }  // It ends with noise.
      for pattern, bytes in patterns {
        if bytes == seen { found.push(Match { start, end, pattern }) }
      }
    }
  }

  found
}

// Where the mask over this byte starts. Two neighbors share a mask if one match covers both.
fn mask_start(found: [Match], at: Int) -> Int {
  var start = at
  while found.any(each => each.start < start < each.end) { start -= 1 }
  start
}

// The color setting that the text ends with, if it has all of one.
fn last_setting(text: [u8]) -> List<u8>? {
  code = unwrapped(text[(try text.find_last(0x1b))..])
  if text.last() == 'm' and code_size(code) == code.size and code.size <= 64 { code } else { none }
}

// The output that's certain if no other match can start before `undecided`. It has none of the
// patterns, even where a setting that's put back would make one.
pub fn output(text: [u8], found: [Match], undecided: Int, patterns: [List<u8>]) -> List<u8> {
  var out = List<u8>()
  for at, byte in text {
    start = mask_start(found, at)
    if not found.any(each => each.start <= at < each.end) {
      if at >= undecided { break }
      if would_match(out, [byte], patterns) { out.extend("***") } else { out.push(byte) }
    } else if start > undecided {
      break
    } else if start == at {
      out.extend("***")
    } else if last_setting(text[start..at + 1]) is some(setting) {
      if not would_match(out, setting, patterns) { out.extend(setting) }
    }
  }

  out
}

// Whether a pattern could be read that ends in the added text.
fn would_match(out: [u8], added: [u8], patterns: [List<u8>]) -> Bool {
  var text = copy out[(out.find_last('*') else 0)..]
  for byte in added {
    text.push(byte)
    if not patterns.any(pattern => pattern.last() == byte) { continue }  // Only saves time.
    if starts(text, patterns).any(start => patterns.has(visible(text[start..]))) { return true }
  }

  false
}

// How many masks hide one of these patterns.
pub fn mask_count(found: [Match], is_wanted: fn(Int) -> Bool) -> Int {
  wanted = found.filter(each => each.pattern is some(pattern) and is_wanted(pattern))
  Set.of(wanted.map(each => mask_start(found, each.start))).size
}
