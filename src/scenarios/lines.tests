// Values that have several lines, or that are too large for every form.
import codec
import random
import server/scenarios { CommandResult, becomes_true }
import ../forms { Scope }
import ../helpers { pick }
import ../main { with_scope, with_secrets }
import ../model_forms

test "a secret that's listed from a file is masked without that file's last line break"
    with scenarios {
  // This is "p@ss\nword\n". A shell's $(cat file) drops the second line break.
  with_secrets("KEY:base64=cEBzcwp3b3JkCg==", tool => {
    expect tool.masked(`{"key":"p@ss\nword"} p%40ss%0Aword cEBzcwp3b3Jk.`)
      == `{"key":"***"} *** ***.`
  })
}

const private_key = """
  [REDACTED]
  """

test "a key's long lines are masked when something is printed before each" with scenarios {
  lead = each("    ", "#8 0.412 ")
  with_secrets("KEY:base64={codec.base64("{private_key}\n")}", tool => {
    log = private_key.lines().map(line => "{lead}{line}\n").join("")
    expect tool.run("secrets", input: "{log}whole: {private_key}\n") == CommandResult {
      stdout: "{lead}***\n{lead}***\n{lead}***\n{lead}Lg==\n{lead}***\nwhole: ***\n",
      stderr: "KEY 5\n",
    }
  })
}

test "a line of 16 bytes is masked in every form, and one of 15 isn't" with scenarios {
  value = "\{\r\n  sixteen/bytes-16\r\n  fifteen-bytes15\r\n}\r\n"
  with_secrets("CONF:base64={codec.base64(value)}", tool => {
    expect tool.masked("\{ sixteen/\u{1b}[1mbytes\n-16 fifteen-bytes15 }")
      == "\{ ***\u{1b}[1m fifteen-bytes15 }"
    expect tool.run("secrets", input: "sixteen%2Fbytes-16, c2l4dGVlbi9ieXRlcy0xNg==.")
      == CommandResult { stdout: "***, ***.", stderr: "CONF 2\n" }
  })
}

// It has this many bytes apart from its color code, and no space around it.
fn random_line(edit rng: random.Rng, size: Int) -> Text {
  var line = "("
  while line.size < size - 2 {
    line += pick(edit rng, ["a", "Z", " ", "é", `"`, "'", `\`, "&"])
  }

  line + pick(edit rng, ["", "\u{1b}[1;31m", "\u{1b}(B", "\u{f}"]) + ")".repeat(size - line.size)
}

// Those lines have just one kind of color setting.
fn mask_of_lines(text: [u8]) -> Text {
  "***" + "\u{1b}[1;31m".repeat(text.utf8_lossy().count("\u{1b}[1;31m"))
}

test "just the long lines of a UTF-8 secret are masked by themselves, and the whole only once" (
  seed: u32,
) with scenarios {
  var rng = random.new(seed), value = List<u8>(), log = List<List<u8>>(), expected = List<Text>()
  scope = each(Scope.all)
  is_utf8 = rng.below(4) > 0
  for i in 0..2 + rng.below(3) {
    size = 14 + rng.below(5)
    line = random_line(edit rng, size)
    if i > 0 { value.extend(pick(edit rng, ["\n", "\r", "\r\n", "\n \n"])) }
    value.extend(pick(edit rng, ["", "  ", "\t"]) + line + pick(edit rng, ["", " ", "\u{c}"]))

    is_masked = is_utf8 and size >= 16
    for form in model_forms.of(line, scope) + [copy line.bytes] {
      expected.push(if is_masked { mask_of_lines(form) } else { form.utf8_lossy() })
      log.push(form)
    }
  }

  if not is_utf8 { value.extend(['\n', 0xff]) }
  expected.push(mask_of_lines(value))
  log.push(value)
  with_scope(scope, "A=hunter2\nB:base64={codec.base64(value)}", tool => {
    expect tool.run("secrets", input: log.join("\n#8 |")) == CommandResult {
      stdout: expected.join("\n#8 |"),
      stderr: "A 0\nB {expected.count(text => text.starts_with("***"))}\n",
    }
  })
}

// A value of this size, whose lines after the first are too short to be masked by themselves.
fn large_value(first_line: Str, size: Int) -> Text {
  "{first_line}\n{List.filled_by(size, i => "{i}").join("\n")}".first_bytes(size)
}

fn large_value_warning(line_number: Int) -> Text {
  "logmask: line {line_number} of the secrets: "
    + "the value has more than 8192 bytes, so it gets basic forms only\n"
}

test "a value of over 8,192 bytes gets only the basic forms, and so do its lines" with scenarios {
  at_limit = codec.base64(large_value("at-the-limit/8192", 8192))
  over_limit = codec.base64(large_value("over-the-limit/8193", 8193))
  (at_hex, over_hex) = (codec.hex("at-the-limit/8192"), codec.hex("over-the-limit/8193"))
  log = "at-the-limit/8192, {at_hex}, YXQtdGhlLWxpbWl0LzgxOTI=.\n"
    + "over-the-limit/8193, {over_hex}, b3Zlci10aGUtbGltaXQvODE5Mw==.\n"
  with_secrets("A:base64={at_limit}\nB:base64={over_limit}\n", tool => {
    expect tool.run("secrets", input: log) == match tool.scope {
      :basic => CommandResult {
        stdout: "***, {at_hex}, ***.\n***, {over_hex}, ***.\n",
        stderr: "A 2\nB 2\n",
      }
      :full => CommandResult {
        stdout: "***, ***, ***.\n***, {over_hex}, ***.\n",
        stderr: "{large_value_warning(2)}A 3\nB 2\n",
      }
    }
  })
}

test "each large value is warned of by its line, before the log is read" with scenarios {
  // The first is large only with its quotes, which decides for the bare value too.
  bare = large_value("a", 8191).replace("\n", ",")
  with_scope(:full, "# keys\r\n\r\nA='{bare}'\r\nB=hunter2\r\nC={bare}yz\r\n", tool => {
    process = tool.start("secrets --counts c")
    warnings = large_value_warning(3) + large_value_warning(5)
    expect becomes_true(1s, () => process.stderr() == warnings)

    process.type_text("{bare}. {codec.hex(bare)}.")
    process.close_input()
    expect process.wait_for_exit(1s) == 0
    expect process.stdout() == "***. {codec.hex(bare)}." and process.stderr() == warnings
  })
}

test "a refused run has no warning of a large value" with scenarios {
  (rest, arguments) = each(
    ("hunter2", "secrets"),
    ("B=a***###~~~███¤¤¤", "secrets"),
    ("", "secrets --counts secrets"),
  )

  with_secrets("A:base64={codec.base64(large_value("a", 8193))}\n{rest}", tool => {
    result = tool.run(arguments)
    expect result.exit_code == 2 and not result.stderr.contains("basic forms only")
  })
}
