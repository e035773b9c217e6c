import ./automaton { Pattern }
import ./helpers { with_esc }

data Scan { matches: List<(Int, Int)> = [], undecided_from: Int }

// In both the pattern and the text, ^ stands for ESC.
fn scan(pattern: Str, text: Str) -> Scan {
  automaton = Automaton.new([Pattern { bytes: with_esc(pattern).into_bytes(), owner: 0 }])
  var scanner = Scanner.new(automaton), matches = List<(Int, Int)>()
  for at, byte in with_esc(text).bytes {
    var found = List<Match>()
    scanner.step(automaton, byte, edit found)
    for each in found { matches.push_unique((each.start, at + 1)) }
  }

  Scan { matches, undecided_from: scanner.undecided_from(automaton) }
}

test "a match steps over noise, and leaves out the noise around it" {
  expect scan("abc", "xabcx").matches == [(1, 4)]
  expect scan("abc", "\na\r\nb\nc\n").matches == [(1, 7)]
  expect scan("abc", "^[1ma^[0m^[Kb^(Bc^[m").matches == [(4, 17)]
  expect scan("ab", "a^[3\n1mb").matches == [(0, 8)]
}

test "a code that's never finished is ordinary text" {
  expect scan("a-", "a^[3-").matches == []
  expect scan("a^[3-", "a\n^[3^[m-").matches == [(0, 9)]
}

test "a match may begin or end inside a code" {
  expect scan("mypw", "^[3my^[0m\npw").matches == [(3, 12)]
  expect scan("123", "^[01234m").matches == [(3, 6)]
  expect scan("1m", "^[31m").matches == [(3, 5)]
  expect scan("a^[3", "a^[31m").matches == [(0, 4)]
}

test "only what could still become a match is undecided" {
  expect scan("abc", "xxab").undecided_from == 2
  expect scan("abc", "xxab\n^[3").undecided_from == 2
  expect scan("abc", "xxab^[3 ").undecided_from == 8
  expect scan("abc", "xxabc").undecided_from == 5
  expect scan("abc", "xx\n^[3").undecided_from == 6
  expect scan("aba", "aba").undecided_from == 2
  expect scan("mypw", "^[0m^[0m").undecided_from == 3
}
