// The ways that tools spell a secret. Its own line breaks and color codes are still in these texts.
import codec
import ./sixbit

pub fn basic(secret: [u8]) -> List<List<u8>> {
  claim result.size > 0 and result[0] == secret

  Escaping.all.map(escaping => escape(escaping, secret)) + sixbit.forms(secret)
}

// All that --basic leaves out. It may repeat texts, and have basic ones too.
pub fn extra(secret: [u8]) -> List<List<u8>> {
  // Many spellings coincide. An empty one stands for none, and its base64 would be bare padding.
  once = Set.of(basic(secret) + variants(secret)).into_list().filter(text => not text.is_empty())
  twice = once.flat_map(text => second_layer(text))
  hex = codec.hex(secret).into_bytes()
  once + twice + [hex.upper_ascii(), hex]
}

fn second_layer(text: [u8]) -> List<List<u8>> {
  var texts = [Escaping.json, :percent, :shell_quote].map(escaping => escape(escaping, text))
  if text.has('/') {
    // PHP's JSON escapes a slash, and Python's quote keeps one.
    texts.push(escape(:json, text).replace("/", `\/`))
    texts.push(escape(:percent, text).replace("%2F", "/"))
  }

  texts + sixbit.forms(text)
}

// How other tools do the jobs of the basic escapings.
fn variants(secret: [u8]) -> List<List<u8>> {
  json_variants(secret) + percent_variants(secret) + entity_variants(secret) + quotings(secret)
}

type Escaping =
  | verbatim
  | backslash
  | json
  | ascii_json
  | percent
  | entity
  | shell_quote
  | doubled_quote
  | doubled_apostrophe

// The result is empty if the escaping can't spell this secret.
fn escape(escaping: Escaping, secret: [u8]) -> List<u8> {
  match escaping {
    :verbatim => copy secret
    :backslash => secret.flat_map(backslashed)
    :json => secret.flat_map(json_escaped)
    :ascii_json => if secret.utf8() is some(text) { ascii_json(text) } else { [] }
    :percent => secret.percent_encode().into_bytes()
    :entity => with_entities(secret, "&quot;", "&#39;")
    :shell_quote => secret.replace("'", `'\''`)
    :doubled_quote => secret.replace(`"`, `""`)
    :doubled_apostrophe => secret.replace("'", "''")
  }
}

fn backslashed(byte: u8) -> List<u8> {
  match byte {
    '\\' | '"' => ['\\', byte]
    '\n' => ['\\', 'n']
    '\r' => ['\\', 'r']
    '\t' => ['\\', 't']
    0..=0x1f => unit_escaped(byte)
    else => [byte]
  }
}

fn json_escaped(byte: u8) -> List<u8> {
  match byte {
    0x08 => ['\\', 'b']
    0x0c => ['\\', 'f']
    else => backslashed(byte)
  }
}

fn ascii_json(text: Str) -> List<u8> {
  units = text.to_utf16()
  units.flat_map(unit => if unit < 0x7f { json_escaped(u8(unit)) } else { unit_escaped(unit) })
}

fn unit_escaped(unit: u16) -> List<u8> { "\\u{Int(unit).hex(4)}".into_bytes() }

fn json_variants(secret: [u8]) -> List<List<u8>> {
  [Escaping.json, :ascii_json].flat_map(escaping => {
    json = escape(escaping, secret)
    safe_in_html = json.replace("&", `\u0026`).replace("<", `\u003c`).replace(">", `\u003e`)
    [json.replace("/", `\/`), safe_in_html]
  })
}

// What each kind of encoder leaves unescaped, besides letters and digits.
const url_marks: List<Text> = ["-._~", "-._~/", "-._~!*'()", "-._~$&+,;=", "-._*"]

fn percent_variants(secret: [u8]) -> List<List<u8>> {
  var texts = List<List<u8>>()
  for marks in url_marks {
    for digits in ["0123456789ABCDEF", "0123456789abcdef"] {
      for space in ["%20", "+"] { texts.push(percent_encoded(secret, marks, digits, space)) }
    }
  }

  texts
}

fn percent_encoded(secret: [u8], marks: [u8], digits: [u8], space: [u8]) -> List<u8> {
  var text = List<u8>()
  for byte in secret {
    if byte.is_letter() or byte.is_digit() or marks.has(byte) {
      text.push(byte)
    } else if byte == ' ' {
      text.extend(space)
    } else {
      text.extend(['%', digits[byte >> 4], digits[byte & 15]])
    }
  }

  text
}

fn entity_variants(secret: [u8]) -> List<List<u8>> {
  [
    with_entities(secret, "&quot;", "&#x27;"),
    with_entities(secret, "&quot;", "&apos;"),
    with_entities(secret, "&#34;", "&#39;"),
    with_entities(secret, `"`, "'"),
  ]
}

fn with_entities(secret: [u8], quote: [u8], apostrophe: [u8]) -> List<u8> {
  // The ampersands go first, since each entity adds one.
  text = secret.replace("&", "&amp;").replace("<", "&lt;").replace(">", "&gt;")
  text.replace(`"`, quote).replace("'", apostrophe)
}

fn quotings(secret: [u8]) -> List<List<u8>> {
  [
    secret.replace("'", `'"'"'`),
    with_backslashes(secret, at => secret[at] is '\'' | '\\'),
    with_backslashes(secret, at => secret[at] is '"' | '$' | '`' | '\\'),
    with_backslashes(secret, at => is_special_in_shell_word(secret, at, starts_word: true)),
    with_backslashes(secret, at => is_special_in_shell_word(secret, at, starts_word: false)),
  ]
}

fn with_backslashes(secret: [u8], needs_one: fn(Int) -> Bool) -> List<u8> {
  var text = List<u8>()
  for at, byte in secret {
    if needs_one(at) { text.push('\\') }
    text.push(byte)
  }

  text
}

const shell_specials = ascii_set(" !\"$&'()*,;<>?[\\]^`\{|}")

// These are the bytes that bash's printf %q escapes. The secret may start the word, or follow
// other text in it.
fn is_special_in_shell_word(secret: [u8], at: Int, starts_word: Bool) -> Bool {
  match secret[at] {
    '#' | '~' if at == 0 => starts_word
    '~' => secret[at - 1] is '=' | ':'
    else => shell_specials.has(secret[at])
  }
}
