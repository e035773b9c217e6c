// The forms of a secret, written from the tables in README.md. This uses none of the program's
// code, and none of the library encoders that the program calls.
import ./forms { Scope }
import ./model

const unreserved = "ABCDEFGHIJKLMNOPQRSTUVWXYZabcdefghijklmnopqrstuvwxyz0123456789-._~"
const lower_digits = "0123456789abcdef"
const upper_digits = "0123456789ABCDEF"

fn hex(byte: u8, digits: [u8]) -> List<u8> { [digits[byte / 16], digits[byte % 16]] }

// Replaces the listed bytes, and leaves the others to a function.
fn rewritten(secret: [u8], rules: [(u8, Str)], other: fn(u8) -> List<u8>) -> List<u8> {
  secret.flat_map(byte => {
    if rules.first_where(rule => rule.0 == byte) is some(rule) {
      copy rule.1.bytes
    } else {
      other(byte)
    }
  })
}

fn unit_escape(unit: Int) -> List<u8> {
  concat([`\u`, hex(u8(unit / 256), lower_digits), hex(u8(unit % 256), lower_digits)])
}

fn backslashed(secret: [u8], more_rules: [(u8, Str)]) -> List<u8> {
  rules: List<(u8, Str)> = [('\\', `\\`), ('"', `\"`), (10, `\n`), (13, `\r`), (9, `\t`)]
  rewritten(secret, rules + more_rules, byte => if byte < 32 { unit_escape(byte) } else { [byte] })
}

fn json(secret: [u8]) -> List<u8> { backslashed(secret, [(8, `\b`), (12, `\f`)]) }

fn ascii_json(secret: Str) -> List<u8> {
  secret.char_list().flat_map(char => {
    code = Int(char)
    if code < 0x7f { return json("{char}") }
    if code <= 0xffff { return unit_escape(code) }
    unit_escape(0xd800 + (code - 0x10000) / 1024) + unit_escape(0xdc00 + code % 1024)
  })
}

fn percent(secret: [u8], rules: [(u8, Str)] = []) -> List<u8> {
  rewritten(secret, rules, byte => {
    if unreserved.bytes.has(byte) { [byte] } else { concat(["%", hex(byte, upper_digits)]) }
  })
}

fn shell_quoted(secret: [u8]) -> List<u8> { replaced(secret, [('\'', `'\''`)]) }

fn escaped(secret: [u8]) -> List<List<u8>> {
  entities: List<(u8, Str)> = [
    ('&', "&amp;"),
    ('<', "&lt;"),
    ('>', "&gt;"),
    ('"', "&quot;"),
    ('\'', "&#39;"),
  ]

  [
    copy secret,
    backslashed(secret, []),
    json(secret),
    percent(secret),
    rewritten(secret, entities, byte => [byte]),
    shell_quoted(secret),
    rewritten(secret, [('"', `""`)], byte => [byte]),
    rewritten(secret, [('\'', "''")], byte => [byte]),
  ]
}

// The digits from the first that has none of the earlier bytes' bits: as far as the secret fills
// them, as far as it reaches if the data ends with it, and with that data's padding.
fn encoded(secret: [u8], bytes_before: Int, alphabet: [u8]) -> List<List<u8>> {
  var bits = List.filled(8 * bytes_before, -1)
  for byte in secret {
    for place in reverse 0..8 { bits.push((Int(byte) >> place) & 1) }
  }

  var filled = List<u8>(), reached = List<u8>(), digit_count = 0
  for group in bits.chunks(6) {
    digit_count += 1
    if group.has(-1) { continue }
    var value = 0
    for i in 0..6 { value = 2 * value + (group.get(i) else 0) }
    reached.push(alphabet[value])
    if group.size == 6 { filled.push(alphabet[value]) }
  }

  [filled, reached, concat([reached, "=".repeat((4 - digit_count % 4) % 4)])]
}

fn basic(secret: [u8]) -> List<List<u8>> {
  var texts = escaped(secret)
  if secret.utf8() is some(text) { texts.push(ascii_json(text)) }
  texts + base64(secret)
}

fn base64(secret: [u8]) -> List<List<u8>> {
  var texts = List<List<u8>>()
  for last_digits in ["+/", "-_"] {
    for bytes_before in 0..3 {
      texts.append(encoded(secret, bytes_before, concat([unreserved[..62], last_digits])))
    }
  }

  texts
}

fn replaced(secret: [u8], rules: [(u8, Str)]) -> List<u8> {
  rewritten(secret, rules, byte => [byte])
}

fn json_spellings(secret: [u8]) -> List<List<u8>> {
  var both: List<List<u8>> = [json(secret)]
  if secret.utf8() is some(text) { both.push(ascii_json(text)) }
  both.map(text => replaced(text, [('/', `\/`)]))
    + both.map(text => replaced(text, [('&', `\u0026`), ('<', `\u003c`), ('>', `\u003e`)]))
}

fn percent_spellings(secret: [u8]) -> List<List<u8>> {
  List.filled_by(20, choice => {
    digits = [upper_digits, lower_digits][choice % 2]
    space = ["%20", "+"][choice / 2 % 2]
    kept = unreserved[..62] + ["-._~", "-._~/", "-._~!*'()", "-._~$&+,;=", "-._*"][choice / 4]
    rewritten(secret, [(' ', space)], byte => {
      if kept.bytes.has(byte) { [byte] } else { concat(["%", hex(byte, digits)]) }
    })
  })
}

fn entity_spellings(secret: [u8]) -> List<List<u8>> {
  quotes = [("&quot;", "&#x27;"), ("&quot;", "&apos;"), ("&#34;", "&#39;"), (`"`, "'")]
  quotes.map(((double, single)) => {
    replaced(secret, [('&', "&amp;"), ('<', "&lt;"), ('>', "&gt;"), ('"', double), ('\'', single)])
  })
}

fn backslash_before(secret: [u8], chosen: [u8]) -> List<u8> {
  secret.flat_map(byte => if chosen.has(byte) { ['\\', byte] } else { [byte] })
}

fn quoting_spellings(secret: [u8]) -> List<List<u8>> {
  word = backslash_before(secret, ` !"$&'()*,;<>?[\]^{|}` + "`")
  lead = if word.starts_with("#") or word.starts_with("~") { `\` } else { "" }
  within_word = word.replace("=~", `=\~`).replace(":~", `:\~`)
  [
    replaced(secret, [('\'', `'"'"'`)]),
    backslash_before(secret, `'\`),
    backslash_before(secret, `"$\` + "`"),
    concat([lead, within_word]),
    within_word,
  ]
}

pub fn of(secret: [u8], scope: Scope) -> List<List<u8>> {
  var texts = basic(secret)
  if scope is :full {
    texts += json_spellings(secret) + percent_spellings(secret)
    texts += entity_spellings(secret) + quoting_spellings(secret)
    for text in Set.of(texts) {
      if not text.is_empty() {
        texts += base64(text) + [json(text), percent(text), shell_quoted(text)]
        texts += [replaced(json(text), [('/', `\/`)]), percent(text, [('/', "/")])]
      }
    }

    for digits in [lower_digits, upper_digits] {
      texts.push(secret.flat_map(byte => hex(byte, digits)))
    }
  }

  texts.map(text => model.visible(text)).filter(form => not form.is_empty())
}
