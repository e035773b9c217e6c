fn escaped(escaping: Escaping, secret: Str) -> Text { escape(escaping, secret).into_text_lossy() }

test escaped {
  :verbatim, `a"'\&`                => `a"'\&`
  :backslash, "a\"'\\\n\r\t\u{1b}é" => `a\"'\\\n\r\t\u001bé`
  :percent, "aZ9-._~ /%é"           => "aZ9-._~%20%2F%25%C3%A9"
  :entity, `a&<>"'`                 => "a&amp;&lt;&gt;&quot;&#39;"
  :shell_quote, `a'b"`              => `a'\''b"`
  :doubled_quote, `a'b"`            => `a'b""`
  :doubled_apostrophe, `a'b"`       => `a''b"`
}

test "forms are distinct, and none is empty" (secret: List<u8>) {
  forms = of(secret)
  expect Set.of(forms).size == forms.size and not forms.any(form => form.is_empty())
}

test "a secret's line breaks are stripped only after it's escaped" {
  forms = of("a\nb")
  for form in ["ab", `a\nb`, "a%0Ab"] { expect forms.has(copy form.bytes) }
}
