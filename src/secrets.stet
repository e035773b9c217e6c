// Reads the list of secrets. Each line is NAME=VALUE, NAME:base64=VALUE, a # comment or blank.
must not panic

import codec
import ./noise

pub data Secret {
  name: Text,
  line_number: Int,
  listed_size: Size,  // of the value with all that's around it, or after decoding

  // Most secrets have one value. One with quotes or spaces around it has one for each reading.
  values: List<List<u8>>,
}

// No message has any of the line's text, since even what looks like a name may be a stray secret.
pub table Problem | message: LogLine                                 | is_ambiguity: Bool = false {
  bad_line        | "expected NAME=VALUE or NAME:base64=VALUE"
  bad_name        | "a name is made of letters, digits, '_', '-' and '.'"
  repeated_name   | "this name is already in use"
  bad_base64      | "the value isn't base64"
  empty_value     | "the value has nothing to mask"
  maybe_comment   | "a # after a space or tab could start a comment" | true
  maybe_escape    | "a backslash in quotes could be an escape"       | true
  maybe_line_end  | "a CR with text after it could end the line"     | true
  maybe_nul_end   | "a NUL byte could end the line"                  | true
  unclear_quote   | "the first quote is left open or closed early"   | true
}

pub data BadLine { line_number: Int, problem: Problem }

pub fn BadLine.message(self) -> Text {
  advice = if @problem.is_ambiguity { "; NAME:base64=VALUE takes any value literally" } else { "" }
  "line {@line_number} of the secrets: {@problem.message}{advice}"
}

// What one line lists.
type Entry {
  name: Text,
  listed: List<u8>,  // the value with all that's around it, or after decoding
  bare: List<u8>,    // without the space and quotes around it, which a base64 value doesn't have
}

pub fn parse(file: [u8]) -> List<Secret> fails BadLine {
  // A value that starts with a quote is read without its quotes, or else the list is refused.
  claim if succeeds {
    every line in file.lines() { is_unquoted_in(result, line) }
  }

  var secrets = List<Secret>(), names = Set<Text>()
  for index, line in file.lines() {
    invariant every i in 0..index { is_unquoted_in(secrets, file.lines()[i]) }

    line_number = index + 1
    parsed = parse_line(line, names) catch problem { fail BadLine { line_number, problem } }
    entry = parsed else continue
    names.add(entry.name)
    values = entry.readings()
    secrets.push(Secret { name: entry.name, line_number, listed_size: entry.listed.size, values })
  }

  secrets
}

// Returns none for a comment or a blank line. Every refusal is here, and a line with several
// problems is refused for the first.
fn parse_line(line: [u8], earlier_names: Set<Text>) -> Entry? fails Problem {
  claim if succeeds and quoted_value(line) is some(quoted) {
    result is some(entry) and has_inside([entry.bare], quoted)
  }

  // Even a comment could hide another entry behind one of these.
  if line.trim_end().has('\r') { fail :maybe_line_end }
  if line.has(0) { fail :maybe_nul_end }
  if line.trim().is_empty() or line.starts_with("#") { return none }

  (label, some(written)) = line.cut('=') else fail :bad_line
  trimmed = written.trim()

  // This is a bare token that ends in ==. Taken as a name, it would go unmasked, and be printed
  // too.
  if not trimmed.is_empty() and trimmed.all(byte => byte == '=') { fail :bad_line }

  entry = if label.strip_suffix(":base64") is some(encoded_name) {
    name = name_of(encoded_name) else fail :bad_name
    decoded = codec.from_base64(trimmed) else fail :bad_base64
    Entry { name, listed: decoded, bare: decoded }
  } else {
    if line.contains(" #") or line.contains("\t#") { fail :maybe_comment }
    name = name_of(label) else fail :bad_name
    if is_in_quotes(trimmed) and trimmed.has('\\') { fail :maybe_escape }
    bare = unquoted(trimmed) else fail :unclear_quote
    Entry { name, listed: written, bare }
  }

  if is_all_noise(entry.listed) or is_all_noise(entry.bare) { fail :empty_value }
  if earlier_names.has(entry.name) { fail :repeated_name }
  entry
}

const name_bytes = ascii_set_where(c => c is 'a'..='z' | 'A'..='Z' | '0'..='9' | '_' | '-' | '.')

fn name_of(text: [u8]) -> Text? {
  if text.is_empty() or text.skip(0, name_bytes) < text.size { none } else { text.utf8_lossy() }
}

fn starts_with_quote(value: [u8]) -> Bool { value.first() is some('"' | '\'') }

fn is_in_quotes(value: [u8]) -> Bool {
  starts_with_quote(value) and value.size > 1 and value.last() == value[0]
}

// The value without any quotes around it, or none if its first quote is left open or closed early.
fn unquoted(value: [u8]) -> [u8]? {
  if not starts_with_quote(value) { return value }
  if not is_in_quotes(value) { return none }
  inside = value[1..value.size - 1]
  if inside.has(value[0]) { none } else { inside }
}

fn is_all_noise(value: [u8]) -> Bool { noise.strip(value).is_empty() }

// Every way to read the value, each once. The spaces or quotes around it may or may not belong to
// it, and a wrong guess would leak the secret.
fn Entry.readings(self) -> List<List<u8>> {
  claim result.has(@bare)

  var values: List<List<u8>> = [@listed]
  values.push_unique(@bare)

  // A build may trim a value before it prints it, as $(cat key.pem) drops the last line break.
  for value in copy values {
    if not is_all_noise(value.trim()) { values.push_unique(value.trim()) }
  }

  values
}

// The trimmed value of a NAME=VALUE, if that starts with a quote.
spec fn quoted_value(line: [u8]) -> [u8]? {
  (label, some(written)) = line.cut('=') else return none
  if line.starts_with("#") or label.ends_with(":base64") { return none }
  value = written.trim()
  if value.size > 0 and value[0] is '"' | '\'' { value } else { none }
}

// Whether one of the values is all that's quoted, with no more quotes of that kind in it.
spec fn has_inside(values: [List<u8>], quoted: [u8]) -> Bool {
  any value in values {
    quoted == [quoted[0]] + value + [quoted[0]] and not value.has(quoted[0])
  }
}

spec fn is_unquoted_in(listed: [Secret], line: [u8]) -> Bool {
  quoted = quoted_value(line) else return true
  any secret in listed { has_inside(secret.values, quoted) }
}
