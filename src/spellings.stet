// The ways that tools spell a secret. Its own line breaks and color codes are still in these texts.
//
// `basic`, `other_spellings` and `second_layer` follow README.md's two tables and the list after
// them, in the same order. Each kind of encoder is written once, below those.
import codec
import ./sixbit

// README.md's table of basic forms.
pub fn basic(secret: [u8]) -> List<List<u8>> {
  claim result.size > 0 and result[0] == secret

  var texts: List<List<u8>> = [secret]
  texts.push(backslash(secret))
  texts.append(json_and_ascii_json(secret))
  texts.push(percent(secret))
  texts.push(entity(secret))
  texts.push(shell_quote(secret))
  texts.push(doubled(secret, '"'))
  texts.push(doubled(secret, '\''))
  texts + sixbit.forms(secret)
}

// The spellings that --basic leaves out. For a given secret, many come out as the same text.
pub fn extra(secret: [u8]) -> List<List<u8>> {
  others = other_spellings(secret)
  first_layers = Set.of(basic(secret) + others).into_list()
  others + hex_ways(secret) + first_layers.flat_map(text => second_layer(text))
}

// README.md's table of other spellings, but for Hex, which gets no second layer.
fn other_spellings(secret: [u8]) -> List<List<u8>> {
  var texts = json_ways(secret)
  texts.append(percent_ways(secret))
  texts.append(entity_ways(secret))
  texts.push(quoted_apostrophe(secret))
  texts.push(in_single_quotes(secret))
  texts.push(in_double_quotes(secret))
  texts.push(shell_word(secret, starts_word: true))
  texts.push(shell_word(secret, starts_word: false))
  texts
}

// README.md's list of second layers. PHP's JSON escapes a slash, and Python's quote keeps one.
fn second_layer(text: [u8]) -> List<List<u8>> {
  as_json = json(text)
  var texts: List<List<u8>> = [with_escaped_slashes(as_json), as_json]
  texts.append([percent(text), percent(text, url_path_bytes)])
  texts.push(shell_quote(text))
  texts + sixbit.forms(text)
}

// Backslash and JSON

fn backslash(text: [u8]) -> List<u8> { text.flat_map(backslash_byte) }

fn json(text: [u8]) -> List<u8> { text.flat_map(json_byte) }

fn ascii_json(text: Str) -> List<u8> {
  units = text.to_utf16()
  units.flat_map(unit => if unit < 0x7f { json_byte(u8(unit)) } else { unit_escape(unit) })
}

// Only valid UTF-8 has ASCII JSON.
fn json_and_ascii_json(secret: [u8]) -> List<List<u8>> {
  if secret.utf8() is some(text) { [json(secret), ascii_json(text)] } else { [json(secret)] }
}

fn json_ways(secret: [u8]) -> List<List<u8>> {
  json_and_ascii_json(secret).flat_map(text => [with_escaped_slashes(text), safe_in_html(text)])
}

fn with_escaped_slashes(json_text: [u8]) -> List<u8> { json_text.replace("/", `\/`) }

fn safe_in_html(json_text: [u8]) -> List<u8> {
  json_text.replace("&", `\u0026`).replace("<", `\u003c`).replace(">", `\u003e`)
}

fn backslash_byte(byte: u8) -> List<u8> {
  match byte {
    '\\' | '"' => ['\\', byte]
    '\n' => ['\\', 'n']
    '\r' => ['\\', 'r']
    '\t' => ['\\', 't']
    0..=0x1f => unit_escape(byte)
    else => [byte]
  }
}

fn json_byte(byte: u8) -> List<u8> {
  match byte {
    0x08 => ['\\', 'b']
    0x0c => ['\\', 'f']
    else => backslash_byte(byte)
  }
}

fn unit_escape(unit: u16) -> List<u8> { "\\u{Int(unit).hex(4)}".into_bytes() }

// Percent

const upper_digits = "0123456789ABCDEF"
const lower_digits = "0123456789abcdef"

// What each kind of encoder leaves unescaped.
const unreserved_bytes = alphanumerics_and("-._~")
const url_path_bytes = alphanumerics_and("-._~/")

const unescaped_sets = [
  unreserved_bytes,
  url_path_bytes,
  alphanumerics_and("-._~!*'()"),
  alphanumerics_and("-._~$&+,;="),
  alphanumerics_and("-._*"),
]

fn alphanumerics_and(marks: [u8]) -> AsciiSet {
  ascii_set_where(byte => byte.is_letter() or byte.is_digit() or marks.has(byte))
}

// The defaults give the basic form.
fn percent(
  text: [u8],
  unescaped: AsciiSet = unreserved_bytes,
  digits: [u8] = upper_digits,
  space: [u8] = "%20",
) -> List<u8> {
  var encoded = List<u8>()
  encoded.reserve(text.size)
  for byte in text {
    if unescaped.has(byte) {
      encoded.push(byte)
    } else if byte == ' ' {
      encoded.extend(space)
    } else {
      encoded.extend(['%', digits[byte >> 4], digits[byte & 15]])
    }
  }

  encoded
}

fn percent_ways(secret: [u8]) -> List<List<u8>> {
  var texts = List<List<u8>>()
  for digits in [upper_digits, lower_digits] {
    for space in ["%20", "+"] {
      for unescaped in unescaped_sets { texts.push(percent(secret, unescaped, digits, space)) }
    }
  }

  texts
}

// Entities

// The defaults give the basic form.
fn entity(text: [u8], quote: [u8] = "&quot;", apostrophe: [u8] = "&#39;") -> List<u8> {
  // The ampersands go first, since each entity adds one.
  escaped = text.replace("&", "&amp;").replace("<", "&lt;").replace(">", "&gt;")
  escaped.replace(`"`, quote).replace("'", apostrophe)
}

fn entity_ways(secret: [u8]) -> List<List<u8>> {
  [
    entity(secret, "&quot;", "&#x27;"),
    entity(secret, "&quot;", "&apos;"),
    entity(secret, "&#34;", "&#39;"),
    entity(secret, `"`, "'"),
  ]
}

// Quoting

fn doubled(text: [u8], quote: u8) -> List<u8> { text.replace([quote], [quote, quote]) }

fn shell_quote(text: [u8]) -> List<u8> { text.replace("'", `'\''`) }

fn quoted_apostrophe(text: [u8]) -> List<u8> { text.replace("'", `'"'"'`) }

fn in_single_quotes(text: [u8]) -> List<u8> {
  with_backslashes(text, at => text[at] is '\'' | '\\')
}

fn in_double_quotes(text: [u8]) -> List<u8> {
  with_backslashes(text, at => text[at] is '"' | '$' | '`' | '\\')
}

const shell_specials = ascii_set(" !\"$&'()*,;<>?[\\]^`\{|}")

// This is how bash's printf %q spells a text that starts a word, or that follows other text in it.
fn shell_word(text: [u8], starts_word: Bool) -> List<u8> {
  with_backslashes(text, at => match text[at] {
    '#' | '~' if at == 0 => starts_word
    '~' => text[at - 1] is '=' | ':'
    else => shell_specials.has(text[at])
  })
}

fn with_backslashes(text: [u8], needs_one: fn(Int) -> Bool) -> List<u8> {
  var escaped = List<u8>()
  for at, byte in text {
    if needs_one(at) { escaped.push('\\') }
    escaped.push(byte)
  }

  escaped
}

// Hex

fn hex_ways(secret: [u8]) -> List<List<u8>> {
  lower = codec.hex(secret).into_bytes()
  [lower.upper_ascii(), lower]
}
