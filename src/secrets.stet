// Reads the list of secrets. Each line is NAME=VALUE, NAME:base64=VALUE, a # comment or blank.
must not panic

import codec
import ./noise

pub data Secret {
  name: Text,
  line_number: Int,
  listed_size: Size,  // of the value with all that's around it, or after decoding

  // Most secrets have one value. One with quotes or spaces around it has one for each reading.
  values: List<List<u8>>,
}

// No message has any of the line's text, since even what looks like a name may be a stray secret.
pub table Problem | message: LogLine                                 | is_ambiguity: Bool = false {
  bad_line        | "expected NAME=VALUE or NAME:base64=VALUE"
  bad_name        | "a name is made of letters, digits, '_', '-' and '.'"
  repeated_name   | "this name is already in use"
  bad_base64      | "the value isn't base64"
  empty_value     | "the value has nothing to mask"
  maybe_comment   | "a # after a space or tab could start a comment" | true
  maybe_escape    | "a backslash in quotes could be an escape"       | true
  maybe_line_end  | "a CR with text after it could end the line"     | true
  maybe_nul_end   | "a NUL byte could end the line"                  | true
  unclear_quote   | "the first quote is left open or closed early"   | true
}

pub data BadLine { line_number: Int, problem: Problem }

pub fn BadLine.message(self) -> Text {
  advice = if @problem.is_ambiguity { "; NAME:base64=VALUE takes any value literally" } else { "" }
  "line {@line_number} of the secrets: {@problem.message}{advice}"
}

const name_bytes = ascii_set_where(c => c is 'a'..='z' | 'A'..='Z' | '0'..='9' | '_' | '-' | '.')

pub fn parse(file: [u8]) -> List<Secret> fails BadLine {
  // A value that starts with a quote is read without its quotes, or else the list is refused.
  claim if succeeds {
    every line in file.lines() { is_unquoted_in(result, line) }
  }

  var secrets = List<Secret>(), names = Set<Text>()
  for index, line in file.lines() {
    invariant every i in 0..index { is_unquoted_in(secrets, file.lines()[i]) }

    line_number = index + 1
    if line.trim_end().has('\r') { fail BadLine { line_number, problem: :maybe_line_end } }
    if line.has(0) { fail BadLine { line_number, problem: :maybe_nul_end } }
    if line.trim().is_empty() or line.starts_with("#") { continue }
    secret = parse_line(line, line_number) catch problem { fail BadLine { line_number, problem } }
    if names.has(secret.name) { fail BadLine { line_number, problem: :repeated_name } }
    names.add(secret.name)
    secrets.push(secret)
  }

  secrets
}

fn parse_line(line: [u8], line_number: Int) -> Secret fails Problem {
  claim if succeeds and quoted_value(line) is some(quoted) { has_inside(result.values, quoted) }

  (label, some(written)) = line.cut('=') else fail :bad_line

  // This is a bare token that ends in ==. Taken as a name, it would go unmasked, and be printed
  // too.
  trimmed = written.trim()
  if not trimmed.is_empty() and trimmed.all(byte => byte == '=') { fail :bad_line }

  encoded_name = label.strip_suffix(":base64")
  if encoded_name is none and (line.contains(" #") or line.contains("\t#")) { fail :maybe_comment }

  name = encoded_name else label
  if name.is_empty() or name.skip(0, name_bytes) < name.size { fail :bad_name }

  var values: List<List<u8>> = if encoded_name is none {
    readings(written)
  } else {
    [codec.from_base64(trimmed) else fail :bad_base64]
  }

  if values.any(value => noise.strip(value).is_empty()) { fail :empty_value }

  // A build may trim a value before it prints it, as $(cat key.pem) drops the last line break.
  for value in copy values {
    if not noise.strip(value.trim()).is_empty() { values.push_unique(value.trim()) }
  }

  Secret { name: name.utf8_lossy(), line_number, listed_size: values[0].size, values }
}

// The spaces or quotes around a value may or may not belong to it. A wrong guess would leak the
// secret, so this returns both readings, with the written one first.
fn readings(written: [u8]) -> List<List<u8>> fails Problem {
  var bare = written.trim()
  if bare.first() is some(quote) and quote is '"' | '\'' {
    inside = bare[1..].strip_suffix([quote]) else fail :unclear_quote
    if inside.has('\\') { fail :maybe_escape }
    if inside.has(quote) { fail :unclear_quote }
    bare = inside
  }

  if bare == written { [written] } else { [written, bare] }
}

// The trimmed value of a NAME=VALUE, if that starts with a quote.
spec fn quoted_value(line: [u8]) -> [u8]? {
  (label, some(written)) = line.cut('=') else return none
  if line.starts_with("#") or label.ends_with(":base64") { return none }
  value = written.trim()
  if value.size > 0 and value[0] is '"' | '\'' { value } else { none }
}

// Whether one of the values is all that's quoted, with no more quotes of that kind in it.
spec fn has_inside(values: [List<u8>], quoted: [u8]) -> Bool {
  any value in values {
    quoted == [quoted[0]] + value + [quoted[0]] and not value.has(quoted[0])
  }
}

spec fn is_unquoted_in(listed: [Secret], line: [u8]) -> Bool {
  quoted = quoted_value(line) else return true
  any secret in listed { has_inside(secret.values, quoted) }
}
