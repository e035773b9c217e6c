fn escaped(escaping: Escaping, secret: Str) -> Text { escape(escaping, secret).into_text_lossy() }

test escaped {
  :verbatim, `a"'\&`                => `a"'\&`
  :backslash, "a\"'\\\n\r\t\u{1b}é" => `a\"'\\\n\r\t\u001bé`
  :json, "\u{8}\u{c}\n\u{7f}é"      => "\\b\\f\\n\u{7f}é"
  :ascii_json, "\u{8}~\u{7f}é🔑"    => `\b~\u007f\u00e9\ud83d\udd11`
  :percent, "aZ9-._~ /%é"           => "aZ9-._~%20%2F%25%C3%A9"
  :entity, `a&<>"'`                 => "a&amp;&lt;&gt;&quot;&#39;"
  :shell_quote, `a'b"`              => `a'\''b"`
  :doubled_quote, `a'b"`            => `a'b""`
  :doubled_apostrophe, `a'b"`       => `a''b"`
}
