import codec

fn described(file: Str) -> Text {
  parse(file).map(secret => "{secret.name}<{secret.values.join("|").utf8_lossy()}>").join(" ")
}

test described {
  ""                  => ""
  "# a comment\n\n \nA=b=c#d\r\ndb.pass-2=é x" => "A<b=c#d> db.pass-2<é x>"
  "KEY:base64=YQpi\n" => "KEY<a\nb>"
  "A=b "              => "A<b |b>"
  "A='b c'"           => "A<'b c'|b c>"
  `A= "b"`            => `A< "b"|b|"b">`
  "A:base64=YQo="     => "A<a\n|a>"
  "A:base64=IA=="     => "A< >"
  `A="b'c"`           => `A<"b'c"|b'c>`
  `A=b"c'`            => `A<b"c'>`
}

fn has_text_after_cr(line: [u8]) -> Bool {
  line.split('\r').list()[1..].any(part => not part.trim().is_empty())
}

fn is_quoted(value: [u8]) -> Bool {
  value.size > 1 and ["'", `"`].any(quote => value.starts_with(quote) and value.ends_with(quote))
}

fn has_unclear_quote(value: [u8]) -> Bool {
  `"'`.bytes.any(quote => value.first() == quote and value[1..].find(quote) != value.size - 2)
}

// Whether README.md's rules refuse this as the VALUE of a NAME=VALUE.
fn could_be_misread(written: [u8]) -> Bool {
  written.replace("\t", " ").contains(" #")
    or is_quoted(written.trim()) and written.has('\\')
    or has_unclear_quote(written.trim())
    or has_text_after_cr(written)
    or written.has(0)
}

test "however a value is listed, it's also read without the space around it" (middle: List<u8>) {
  bare = concat(["<", middle.filter(byte => byte != '\n'), ">"])
  for before in ["", " ", "\t ", "\n"] {
    for after in ["", " ", " \t", "\n", "\r\n", "\n\n"] {
      padded = concat([before, bare, after])
      var lines = List.filled(1, "A:base64={codec.base64(padded)}".into_bytes())
      if not padded.has('\n') {
        for quote in ["", "'", `"`] { lines.push(concat(["A=", quote, padded, quote])) }
      }

      for line in lines {
        if line.strip_prefix("A=") is some(written) and could_be_misread(written) {
          expect parse(line) fails BadLine { line_number: 1, .. }
        } else {
          values = parse(line)[0].values
          expect values.has(padded) and values.has(bare)
        }
      }
    }
  }
}

fn refusal(file: Str) -> (Int, Problem)? {
  _ = parse(file) catch e { return (e.line_number, e.problem) }
  none
}

test refusal {
  "\nhunter2"          => (2, :bad_line)
  "aHVudGVyMg=="       => (1, :bad_line)
  "=b"                 => (1, :bad_name)
  "export A=b"         => (1, :bad_name)
  "A:hex=00"           => (1, :bad_name)
  "A=b\nA:base64=YQ==" => (2, :repeated_name)
  "A:base64=!"         => (1, :bad_base64)
  "A="                 => (1, :empty_value)
  `A=""`               => (1, :empty_value)
  "A:base64=Cg=="      => (1, :empty_value)
  "A='b\t#c'"          => (1, :maybe_comment)
  `A= 'b\c' `          => (1, :maybe_escape)
  `A="b'`              => (1, :unclear_quote)
  `A='`                => (1, :unclear_quote)
  `A= "b"c"`           => (1, :unclear_quote)
  "A:base64=YW\rJj"    => (1, :maybe_line_end)
  "A=b\n# c\u{0}"      => (2, :maybe_nul_end)
  "A=b\n\u{0}"         => (2, :maybe_nul_end)
  "A:base64=YQ==\u{0}" => (1, :maybe_nul_end)

  // A line with several problems is refused for the first.
  "a #b=c"             => (1, :maybe_comment)
  "a #b:base64=!"      => (1, :bad_name)
  `a b="c`             => (1, :bad_name)
  `A="b\"c"`           => (1, :maybe_escape)
  `A="b\c`             => (1, :unclear_quote)
  "A=b\nA="            => (2, :empty_value)
}

const white_space: List<Text> = ["", " ", "\t", "\r", "\u{c}", " \t\r", "\r\n"]

test "a line that's just a base64 token is refused, whatever space is around it" (key: List<u8>) {
  // These three sizes give each kind of padding.
  for size in 1..=3 {
    bytes = key + List.filled(size, u8(0xfb))
    for url in [false, true] {
      token = codec.base64_with(bytes, codec.Base64Options { url, padded: true })
      for before in white_space {
        for after in white_space { expect refusal("A=b\n{before}{token}{after}") is not none }
      }
    }
  }
}

// Every text of up to this many of the bytes that another reader of lists might treat specially.
fn awkward_texts(max_size: Int) -> List<Text> {
  if max_size == 0 { return [""] }
  var texts: List<Text> = [""]
  for rest in awkward_texts(max_size - 1) {
    for first in "a= \t\r\u{0}#\"'\\".chars { texts.push("{first}{rest}") }
  }

  texts
}

test "a value is masked as it's written, unless it could be misread or is empty" {
  for written in awkward_texts(5) {
    value = written.trim()
    is_empty = value.size == if is_quoted(value) { 2 } else { 0 }
    is_padding = value.replace("=", "").is_empty()
    file = "A=b\r\nB={written}\nC=d"
    if is_empty or is_padding or could_be_misread(written) {
      expect parse(file) fails BadLine { line_number: 2, .. }
    } else {
      expect parse(file)[1].values.has(copy value.bytes)
    }
  }
}

test "however a tool ends its entries, no secret is lost without a refusal" {
  for ending in ["\n", "\r\n", "\r", "\u{0}", "\u{0}\n", "\n\u{0}", "\r\u{0}"] {
    for first in ["A=a", `A="a"`, "A:base64=YQ==", "# A=a", ""] {
      for last in ["B=b", "B=b{ending}"] {
        file = "Z=z\n{first}{ending}{last}"
        if refusal(file) is none { expect described(file).ends_with(" B<b>") }
      }
    }
  }
}

test "a comment is skipped, unless a CR or a NUL in it could hide a secret's line" {
  for text in awkward_texts(4) {
    expect (refusal("#{text}\nA=b") is not none) == (has_text_after_cr(text) or text.has(0))
  }
}
