test "each basic escaping changes just the bytes that README.md lists" {
  expect basic(`a"'\&`)[0] == `a"'\&`.bytes
  expect backslash("a\"'\\\n\r\t\u{1b}é") == `a\"'\\\n\r\t\u001bé`.bytes
  expect json("\u{8}\u{c}\n\u{7f}é") == "\\b\\f\\n\u{7f}é".bytes
  expect ascii_json("\u{8}~\u{7f}é🔑") == `\b~\u007f\u00e9\ud83d\udd11`.bytes
  expect percent("aZ9-._~ /%é") == "aZ9-._~%20%2F%25%C3%A9".bytes
  expect entity(`a&<>"'`) == "a&amp;&lt;&gt;&quot;&#39;".bytes
  expect shell_quote(`a'b"`) == `a'\''b"`.bytes
  expect doubled(`a'b"`, '"') == `a'b""`.bytes
  expect doubled(`a'b"`, '\'') == `a''b"`.bytes
}
