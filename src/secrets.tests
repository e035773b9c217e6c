fn described(file: Str) -> Text {
  parse(file).map(secret => "{secret.name}<{secret.values.join("|").utf8_lossy()}>").join(" ")
}

test described {
  ""                  => ""
  "# a comment\n\n \nA=b=c#d\r\ndb.pass-2=é x" => "A<b=c#d> db.pass-2<é x>"
  "KEY:base64=YQpi\n" => "KEY<a\nb>"
  "A=b "              => "A<b |b>"
  "A='b c'"           => "A<'b c'|b c>"
  `A= "b"`            => `A< "b"|b>`
  `A="b'`             => `A<"b'>`
}

fn refusal(file: Str) -> (Int, Problem)? {
  _ = parse(file) catch e { return (e.line_number, e.problem) }
  none
}

test refusal {
  "\nhunter2"          => (2, :bad_line)
  "aHVudGVyMg=="       => (1, :bad_line)
  "=b"                 => (1, :bad_name)
  "export A=b"         => (1, :bad_name)
  "A:hex=00"           => (1, :bad_name)
  "A=b\nA:base64=YQ==" => (2, :repeated_name)
  "A:base64=!"         => (1, :bad_base64)
  "A="                 => (1, :empty_value)
  `A=""`               => (1, :empty_value)
  "A:base64=Cg=="      => (1, :empty_value)
}
