fn chosen_for(forms: Str) -> Text? {
  choose(forms.words().map(form => Pattern { bytes: copy form.bytes, owner: 0 }))
}

test chosen_for {
  "abc a*b a**b" => "***"
  "pass*"        => "###"
  "*pass"        => "###"
  "a***b"        => "###"
  "* #a"         => "~~~"
  "* # ~"        => "███"
  "* # ~ █"      => "¤¤¤"
  "* # ~ █ ¤"    => none
}
