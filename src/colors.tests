import ./helpers { with_carets, with_esc }

// ^ stands for ESC, and the result has a space between settings.
fn settings_in(text: Str) -> Text {
  var finder = Finder.new(), found = List<Text>()
  for byte in with_esc(text).bytes {
    if finder.step(byte) { found.push(finder.code.utf8_lossy()) }
  }

  with_carets(found.join(" "))
}

test settings_in {
  "a^[mb^[01;31m^[38:2::1:2:3mc" => "^[m ^[01;31m ^[38:2::1:2:3m"
  "^[1m^[1m"                     => "^[1m ^[1m"
  "^[1m\nm1m"                    => "^[1m"
  "^\n[0\r\n1\u{f}m"             => "^[01m"
  "^[>4;2m"                      => "^[>4;2m"
  "^[Km^[2Am^(Bm^m[1m^[1 m^[1"   => ""
  "^[3^[0m1m"                    => "^[0m"
}

test "a setting has 64 bytes at most, apart from its line breaks" {
  digits = "1".repeat(61)
  expect settings_in("^[\r\n{digits}\u{f}m") == "^[{digits}m"
  expect settings_in("^[{digits}{"1".repeat(each(1..70))}m^[0m") == "^[0m"
}
