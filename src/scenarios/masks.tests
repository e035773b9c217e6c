// The choice of mask, which mustn't help to spell a secret.
import codec
import random
import server/scenarios { CommandResult }
import ../forms { Scope }
import ../main { with_scope, with_secrets }
import ../model
import ../model_forms

test "a mask never completes a secret" with scenarios {
  with_secrets("A=hunter2\nB=pass*", tool => { expect tool.masked("passhunter2") == "pass###" })
}

test "the third mask is used if secrets rule out the first two" with scenarios {
  with_secrets("A=pass*\nB=#k9vQ\nC=hunter2\n", tool => {
    expect tool.run("secrets --counts /dev/stdout", input: "passhunter2, pass*, #k9vQ, hunter")
      == CommandResult { stdout: "pass~~~, ~~~, ~~~, hunterA 1\nB 1\nC 1\n" }
  })
}

test "a list that leaves no safe mask is refused" with scenarios {
  with_secrets("A=a***###~~~███¤¤¤", tool => {
    expect tool.run(each("secrets", "secrets --counts /dev/stdout"), input: "b\n")
      == CommandResult { exit_code: 2, stderr: "logmask: every mask could be part of a secret\n" }
  })
}

// This looks only at the output, and not at where the masks should go.
test "no secret can be read from the output, even with the help of the masks" (seed: u32)
    with scenarios {
  var rng = random.new(seed)
  scope = each(Scope.all)
  letters = "am1*#\"&['\\<\t".bytes
  values =
    List.filled_by(3, _ => List.filled_by(2 + rng.below(4), _ => letters[rng.below(letters.size)]))
  shown = values.flat_map(value => model_forms.of(value, scope))
  interruptions: List<[u8]> = ["\n", "\r\n", "\u{1b}[1m", "\u{1b}[", values[0], values[1]]

  var log = List<u8>()
  while log.size < 200 {
    for byte in if rng.below(2) == 0 {
      values[rng.below(3)]
    } else {
      shown[rng.below(shown.size)]
    } {
      if rng.below(4) == 0 { log.extend(interruptions[rng.below(interruptions.size)]) }
      if rng.below(10) > 0 { log.push(byte) }
    }
  }

  with_scope(
    scope,
    List.filled_by(3, i => "S{i}:base64={codec.base64(values[i])}").join("\n"),
    tool => {
      result = tool.run("secrets", input: log)
      expect result.exit_code == 0
      for text in [copy result.stdout.bytes, model.visible(result.stdout)] {
        expect not shown.any(form => text.contains(form))
      }
    },
  )
}
