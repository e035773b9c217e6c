import ./automaton { Pattern }
import ./helpers { with_carets, with_esc }

// The pieces have a | between them. One is a mask if it's *, and is under that mask if it begins
// with +. ^ stands for ESC.
fn written(pattern: Str, pieces: Str) -> Text {
  automaton = Automaton.new([Pattern { bytes: with_esc(pattern).into_bytes(), owner: 0 }])
  var writer = Writer.new("*", automaton.patterns), out = List<u8>()
  for piece in with_esc(pieces).split('|') {
    if piece == "*" {
      writer.add_mask(edit out)
    } else if piece.strip_prefix("+") is some(covered) {
      writer.add_covered(automaton, covered, edit out)
    } else {
      writer.add_text(automaton, piece, edit out)
    }
  }

  with_carets(out)
}

test written {
  // Nothing changes unless a match is finished.
  "mango", "a|*|+^[0m|+^[1m| ango" => "a*^[0m^[1m ango"
  "mango", "*|+^[0m|ang|le"        => "*^[0mangle"
  "mango", "*|+^[0m|an|*|go"       => "*^[0man*go"

  // A setting in which one would end is left out, and plays no part in what follows.
  "31", "*|+^[1m|+^[31m|+^[4m|a"   => "*^[1m^[4ma"
  "1m^[2", "*|+^[1m|+^[2m|+^[2m"   => "*^[1m"

  // A byte of text that would end one is masked.
  "mango", "*|+^[0m|an|go, ango"   => "*^[0mang*, ango"
  "1mx", "*|+^[1m|+^[2m|\n^[Kxx"   => "*^[1m^[2m\n^[K*x"
}
