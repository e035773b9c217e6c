// These tests run the real main on a simulated machine.
import codec
import random
import unix
import server/scenarios { CommandResult, becomes_true, read_file, run_command, start_command }
import ./automaton { Pattern }
import ./helpers { pick, with_carets, with_esc }
import ./model
import ./model_forms

// The command, with or without --basic.
data Tool { scope: Scope }

fn Tool.option(self) -> Str {
  if @scope is :basic { "--basic" } else { "" }
}

fn Tool.run(self, arguments: Str, input: [u8] = []) -> CommandResult {
  run_command("{@option()} {arguments}", input)
}

fn Tool.start(self, arguments: Str) -> scenarios.HostProcess {
  start_command("{@option()} {arguments}")
}

fn Tool.masked(self, log: Str) -> Text { @run("secrets", input: log).stdout }

// Runs a test's commands on a machine whose file "secrets" has this text.
fn with_scope(scope: Scope, listed: Str, scene: fn(Tool)) {
  scenarios.run(main, autostart: false, files: [("secrets", listed)], () => scene(Tool { scope }))
}

// The same, both with and without --basic.
fn with_secrets(listed: Str, scene: fn(Tool)) { with_scope(each(Scope.all), listed, scene) }

test "each kind of form is masked" with scenarios {
  with_secrets("DB=p@ss\"w'rd\nKEY:base64=bGluZTEKbGluZTI=\n", tool => {
    expect tool.masked(`login p@ss"w'rd ok`) == "login *** ok"
    expect tool.masked(`{"pw":"p@ss\"w'rd"}`) == `{"pw":"***"}`
    expect tool.masked("db://me:p%40ss%22w%27rd@host") == "db://me:***@host"
    expect tool.masked("<b>p@ss&quot;w&#39;rd</b>") == "<b>***</b>"
    expect tool.masked(`+ login 'p@ss"w'\''rd'`) == "+ login '***'"
    expect tool.masked("Basic bWU6cEBzcyJ3J3Jk") == "Basic bWU6***"
    expect tool.masked("(p@\u{1b}[01;31m\u{1b}[Kss\u{1b}[m\"w\r\n'rd)")
      == "(***\u{1b}[01;31m\u{1b}[m)"
    expect tool.masked("line1\r\nline2 line1\\nline2") == "*** ***"
  })
}

test "entities, doubled quotes and base64 at each alignment are basic forms" with scenarios {
  log = """
    <b>k9&gt;&quot;v&#39;Q?~2x</b>
    "k9>""v'Q?~2x",7
    values ('k9>"v''Q?~2x')
    azk+InYnUT9+Mnggb2s=
    dWs5PiJ2J1E/fjJ4IG9r
    dTprOT4ididRP34yeCBvaw==
    azk-InYnUT9-Mng=.
    """
  masked = """
    <b>***</b>
    "***",7
    values ('***')
    ***gb2s=
    dW***IG9r
    dTp***CBvaw==
    ***.
    """
  with_scope(:basic, "A=k9>\"v'Q?~2x\n", tool => {
    expect tool.run("secrets --counts /dev/stdout", input: "{log}\n")
      == CommandResult { stdout: "{masked}\nA 7\n" }
  })
}

test "a secret is masked as JSON spells it" with scenarios {
  with_secrets("A=café-42x\nB=key🔑\"9z\nC:base64=bsOpCHgMeXo=\n", tool => {
    log = `["caf\u00e9-42x", "key\ud83d\udd11\"9z", `
      + `"né\bx\fyz", "n\u00e9\bx\fyz", "né\u0008x\u000cyz"]`
    expect tool.run("secrets", input: log)
      == CommandResult { stdout: `["***", "***", "***", "***", "***"]`, stderr: "A 1\nB 1\nC 3\n" }
  })
}

// Each of the texts gets one mask, but under --basic none does.
fn check_extra_spellings(value: Str, texts: [Str]) {
  log = texts.map(text => "({text})\n").join("")
  with_secrets("A={value}\n", tool => {
    expect tool.run("secrets", input: log) == match tool.scope {
      :basic => CommandResult { stdout: log, stderr: "A 0\n" }
      :full => CommandResult { stdout: "(***)\n".repeat(texts.size), stderr: "A {texts.size}\n" }
    }
  })
}

test "other tools' JSON is masked" with scenarios {
  check_extra_spellings("p/é&<q>-77", [
    `p\/é&<q>-77`,
    `p\/\u00e9&<q>-77`,
    `p/é\u0026\u003cq\u003e-77`,
    `p/\u00e9\u0026\u003cq\u003e-77`,
  ])
}

test "other tools' percent encodings are masked" with scenarios {
  check_extra_spellings("a/b c+d!e*f~g@h", [
    "a%2Fb+c%2Bd%21e%2Af~g%40h",
    "a/b%20c%2Bd%21e%2Af~g%40h",
    "a%2fb%20c%2bd%21e%2af~g%40h",
    "a%2Fb%20c%2Bd!e*f~g%40h",
    "a%2Fb+c%2Bd%21e*f%7Eg%40h",
    "a%2Fb%20c+d%21e%2Af~g%40h",
  ])
}

test "other tools' entities and quoting are masked" with scenarios {
  check_extra_spellings(`~it's "$5"&\x=~y`, [
    `~it&#x27;s &quot;$5&quot;&amp;\x=~y`,
    `~it's "$5"&amp;\x=~y`,
    `~it&apos;s &quot;$5&quot;&amp;\x=~y`,
    `~it&#39;s &#34;$5&#34;&amp;\x=~y`,
    `~it'"'"'s "$5"&\x=~y`,
    `~it\'s "$5"&\\x=~y`,
    `~it's \"\$5\"&\\x=~y`,
    `\~it\'s\ \"\$5\"\&\\x=\~y`,
  ])
}

test "a shell word is masked inside a longer word" with scenarios {
  with_scope(:full, "A=#k9!vQ2x\n", tool => {
    expect tool.masked(`--password=#k9\!vQ2x`) == "--password=***"
  })
}

test "slashes in a second layer, and words within words, count like any form" with scenarios {
  extra = """
    ?next=k9/vQ%25402xLm
    \{"auth":"azk\\/dlE\\/Mng\\/TG03"}
    + login --password=#k9\\!vQ2x -p~p7\\&wR4z \\#k9\\!vQ2x
    \{"cmd":"login -p~p7\\\\&wR4z"}
    """
  masked = """
    ?next=***
    \{"auth":"***"}
    + login --password=*** -p*** ***
    \{"cmd":"login -p***"}
    """
  with_secrets("A=k9/vQ@2xLm\nB=k9?vQ?2x?Lm7\nC=#k9!vQ2x\nD=~p7&wR4z\n", tool => {
    expect tool.run("secrets", input: "{extra}\nplain k9/vQ@2xLm.\n") == match tool.scope {
      :basic => CommandResult { stdout: "{extra}\nplain ***.\n", stderr: "A 1\nB 0\nC 0\nD 0\n" }
      :full => CommandResult { stdout: "{masked}\nplain ***.\n", stderr: "A 2\nB 1\nC 2\nD 2\n" }
    }
  })
}

test "hex is masked in either case but not in a mix, unless there's --basic" with scenarios {
  log = "6a6b6c6d 6A6B6C6D 6a6B6c6D"
  with_secrets("A=jklm", tool => {
    expect tool.masked(log) == if tool.scope is :basic { log } else { "*** *** 6a6B6c6D" }
  })
}

test "a secret is masked when it's encoded twice" with scenarios {
  (log, masked, owner) = each(
    (`"\"pa\\\"ss'/w>rd?1\""`, `"\"***\""`, "A"),
    ("pa%2522ss%2527%252Fw%253Erd%253F1", "***", "A"),
    (`+ post '{"p": "pa\"ss'\''/w>rd?1"}'`, `+ post '{"p": "***"}'`, "A"),
    ("eyJwIjogInBhXCJzcycvdz5yZD8xIn0=", "eyJwIjogIn***In0=", "A"),
    ("Y0dFaWMzTW5MM2MrY21RL01RPT0=", "***", "A"),
    ("?t=cGEic3MnL3c%2BcmQ%2FMQ%3D%3D", "?t=***", "A"),
    ("eyJhdXRoIjogImJXVTZjR0VpYzNNbkwzYytjbVEvTVE9PSJ9", "eyJhdXRoIjogImJXVTZ***SJ9", "A"),
    (`"'it'\\''s\nme-42'"`, `"'***'"`, "B"),
  )

  with_scope(:full, "A=pa\"ss'/w>rd?1\nB:base64=aXQncwptZS00Mg==\n", tool => {
    counts = if owner == "A" { "A 1\nB 0\n" } else { "A 0\nB 1\n" }
    expect tool.run("secrets", input: "{log}\n")
      == CommandResult { stdout: "{masked}\n", stderr: counts }
  })
}

test "a URL that's quoted twice is masked, though its slashes stay" with scenarios {
  check_extra_spellings("k9/vQ@2xLm", ["k9/vQ%25402xLm"])
}

test "base64 is masked in JSON that escapes its slashes" with scenarios {
  check_extra_spellings("k9?vQ?2x?Lm7", [`azk\/dlE\/Mng\/TG03`])
}

test "the extra forms are interrupted, merged and counted like the basic ones" with scenarios {
  extra = "hex 68756e74\u{1b}[1m65\r\n7232.\nHEX 68756E746572323939.\ntwice YUhWdWRH\nVnlNZz09.\n"
  with_secrets("A=hunter2\nB=ter299\n", tool => {
    result = tool.run(
      "secrets --counts /dev/stdout",
      input: "{extra}plain hunter299, once aHVudGVyMg==.\n",
    )
    expect result == CommandResult {
      stdout: match tool.scope {
        :basic => "{extra}plain ***, once ***.\nA 2\nB 1\n"
        :full => "hex ***\u{1b}[1m.\nHEX ***.\ntwice ***.\nplain ***, once ***.\nA 5\nB 2\n"
      },
    }
  })
}

test "a name in hex is hidden, and a third layer isn't" with scenarios {
  with_scope(:full, "id_68756e74657232=hunter2\n", tool => {
    expect tool.run("secrets", input: "hunter2, and thrice WVVoV2RXUkhWbmxOWnowOQ==.\n")
      == CommandResult { stdout: "***, and thrice WVVoV2RXUkhWbmxOWnowOQ==.\n", stderr: "*** 1\n" }
  })
}

test "every form that's watched counts toward the tail's bound" with scenarios {
  with_secrets("A=hunter2", tool => {
    // The longest basic form is aHVudGVyMg==. After one other byte, its own base64 takes 18 digits.
    longest = if tool.scope is :basic { 12 } else { 18 }
    held = "hun" + "\n".repeat(65_536 + 64 * longest - 3)
    expect tool.masked("{held}.") == "{held}."
    expect tool.masked("{held}\n.") == "***."
  })
}

test "--basic takes no value, and the help explains it" with scenarios {
  with_scope(:full, "A=hunter2", tool => {
    for arguments in ["--basic=true", "--basic=false", "--basic=", "--basic true"] {
      result = tool.run("secrets {arguments}", input: "log")
      expect result.exit_code == 2 and result.stdout == ""
    }

    help = tool.run("--help").stdout
    expect help.contains("--basic") and help.contains("only the basic forms")
  })
}

test "a secret is masked when a wrap falls inside a color code" with scenarios {
  with_secrets("A=hunter2", tool => {
    // This is from grep --color=always hun | fold -w 18.
    expect tool.masked("xx \u{1b}[01;31m\u{1b}[Khun\u{1b}\n[m\u{1b}[Kter2\n")
      == "xx \u{1b}[01;31m\u{1b}[K***\u{1b}[m\n"
    expect tool.masked("(hun\u{1b}[01;\r\n31mter2)") == "(***\u{1b}[01;31m)"
  })
}

test "a secret is masked when tmux's color reset interrupts it" with scenarios {
  with_secrets("A=hunter2", tool => {
    expect tool.masked("(hun\u{1b}[m\u{f}ter2)") == "(***\u{1b}[m)"
  })
}

// Each way that the ANSI terminals of ncurses' base set spell sgr0, op, setaf, setab, bold, dim,
// rev, smul, rmul, smso, rmso and el, for a few colors. ^ stands for ESC.
const terminal_codes = """
  ^[m ^[0m ^[0;10m ^[m\u{f} ^[0m\u{f} ^[m^(B ^(B^[m ^[39;49m ^[37;40m ^[x ^[31m ^[38;5;100m ^[42m
  ^[48;5;2m ^[1m ^[2m ^[30;1m ^[7m ^[4m ^[24m ^[3m ^[23m ^[27m ^[K
  """

test "a secret is masked whichever terminal's codes interrupt it" with scenarios {
  with_secrets("A=hunter2", tool => {
    for code in with_esc(terminal_codes).words() {
      interrupted = "h u n t e r 2".replace(" ", code)
      bare = code.replace("\u{1b}(B", "").replace("\u{f}", "")
      settings = if bare.ends_with("m") { bare.repeat(6) } else { "" }
      expect tool.masked("{code}({interrupted}){code}") == "{code}(***{settings}){code}"
    }
  })
}

// Returns the masked log and then the counts. ^ stands for ESC.
fn Tool.colored(self, log: Str) -> Text {
  result = @run("secrets --counts /dev/stdout", input: with_esc(log))
  expect result.exit_code == 0 and result.stderr == ""
  with_carets(result.stdout)
}

test "grep's colors stay right when they begin or end in a secret" with scenarios {
  with_secrets("TOKEN=ghp_abcDEF123456\n", tool => {
    log = "export ^[01;31m^[KTOKEN=ghp_^[m^[KabcDEF123456 # deploy\n"
      + "export TOKEN=ghp_abcDEF123^[01;31m^[K456 # dep^[m^[Kloy\n"
    expect tool.colored(log)
      == "export ^[01;31m^[KTOKEN=***^[m # deploy\n"
        + "export TOKEN=***^[01;31m # dep^[m^[Kloy\nTOKEN 2\n"
  })
}

test "only color settings are put back, in order and without their line breaks" with scenarios {
  with_secrets("A=hunter2\n", tool => {
    expect tool.colored("a h^[1mu^[38;5;208mn^[2At^(B^[me^[38:2::1:2:3m\u{f}r^[1m^[1m2 b\n")
      == "a ***^[1m^[38;5;208m^[m^[38:2::1:2:3m^[1m^[1m b\nA 1\n"
    expect tool.colored("a hun\r\nt^[01;\r\n32mer^\n[4\u{f}m2 b\n") == "a ***^[01;32m^[4m b\nA 1\n"

    (of_64, of_65) = ("^[{"1;".repeat(9)}\r\n{"1;".repeat(21)}4m", "^[{"1;".repeat(30)}31m")
    expect tool.colored("a hun{of_64}ter2, b hun{of_65}te^[0mr2.\n")
      == "a ***^[{"1;".repeat(30)}4m, b ***^[0m.\nA 2\n"
  })
}

test "each mask is followed by its own settings" with scenarios {
  with_secrets("A=hunter2\nB=ter299\n", tool => {
    expect tool.colored("^[31mhu^[1mnte^[4mr29^[32m9^[0m, hun^[33mter2hunt^[0mer2.\n")
      == "^[31m***^[1m^[4m^[32m^[0m, ***^[33m***^[0m.\nA 3\nB 1\n"
  })
}

test "settings are put back for encoded forms, and after a mask that isn't ***" with scenarios {
  with_scope(:full, "A=hunter2\nB=p@ss word*\n", tool => {
    expect tool.colored("aHVu^[32mdGVyMg=^[0m= ?p=p%4^[1m0ss+word* 68756e^[0m74657232.\n")
      == "###^[32m^[0m ?p=###^[1m ###^[0m.\nA 2\nB 1\n"
  })
}

test "settings are put back with --basic, which leaves colored hex as it is" with scenarios {
  with_scope(:basic, "A=hunter2\n", tool => {
    expect tool.colored("^[31mhun^[0mter2 ok, 68756e^[1m74657232.\n")
      == "^[31m***^[0m ok, 68756e^[1m74657232.\nA 1\n"
  })
}

test "a setting that's only partly under a mask isn't put back" with scenarios {
  with_secrets("A=1mpass\nB=word\u{1b}[3\n", tool => {
    expect tool.colored("^[31mpass, word^[32m, word^[31mpass.\n")
      == "^[3***, ***2m, ******.\nA 2\nB 2\n"
  })
}

test "a setting is put back if overlapping matches cover it only together" with scenarios {
  with_secrets("A=1m2pass\nB=hunter2\n", tool => {
    // Only the hex form of B covers the setting's ESC.
    expect tool.colored("68756e7465723^[31m2pass\n") == match tool.scope {
      :basic => "68756e7465723^[3***\nA 1\nB 0\n"
      :full => "***^[31m\nA 1\nB 1\n"
    }
  })
}

test "a setting is put back though a secret begins with its m" with scenarios {
  with_secrets("A=hunter2\nB=mango-77\n", tool => {
    expect tool.colored("^[31mhun^[0mter3, ^[31m man^[0mgo-77 ok, ^[32mhunter^[0m2")
      == "^[31mhun^[0mter3, ^[31m ***^[0m ok, ^[32m***^[0mA 1\nB 1\n"
    expect tool.colored("hun^[0mter2ango-78\n") == "***^[0mango-78\nA 1\nB 0\n"
  })
}

test "a setting that's put back never completes a secret" with scenarios {
  with_secrets("A=hunter2\nB=mango-77\n", tool => {
    expect tool.colored("hun^[0mter2ango-77.\n") == "***^[0mango-7***.\nA 1\nB 0\n"
    expect tool.colored("hun^[0mter2\nan^[Kgo-77.\n") == "***^[0m\nan^[Kgo-7***.\nA 1\nB 0\n"
  })
}

test "a setting that has a secret in it stays hidden" with scenarios {
  with_secrets("A=hunter2\nPIN=4821\n", tool => {
    expect tool.colored("h^[1mun^[48\n21mte^[0mr2.\n") == "***^[1m^[0m.\nA 1\nPIN 1\n"
  })
}

test "a secret in a hidden setting is counted, and a mask that only stops one isn't"
    with scenarios {
  with_secrets("A=hunter2\nB=mango-77\nPIN=4821\n", tool => {
    expect tool.colored("hun^[0mter2ango-77.\nh^[1mun^[4821mte^[0mr2.\n")
      == "***^[0mango-7***.\n***^[1m^[0m.\nA 2\nB 0\nPIN 1\n"
  })
}

test "settings come out with their mask, and hold up none of the text after it" with scenarios {
  with_secrets("A=hunter2\nB=mango-77\n", tool => {
    process = tool.start("secrets")
    for (typed, shown) in [("hun\u{1b}[0mter2", ""), ("\n", "\n"), ("ango-", "\nango-")] {
      process.type_text(typed)
      expect becomes_true(1s, () => process.stdout() == "***\u{1b}[0m{shown}")
    }

    process.close_input()
    expect process.wait_for_exit(1s) == 0
  })
}

test "a secret that's listed from a file is masked without that file's last line break"
    with scenarios {
  // This is "p@ss\nword\n". A shell's $(cat file) drops the second line break.
  with_secrets("KEY:base64=cEBzcwp3b3JkCg==", tool => {
    expect tool.masked(`{"key":"p@ss\nword"} p%40ss%0Aword cEBzcwp3b3Jk.`)
      == `{"key":"***"} *** ***.`
  })
}

const private_key = """
  [REDACTED]
  """

test "a key's long lines are masked when something is printed before each" with scenarios {
  lead = each("    ", "#8 0.412 ")
  with_secrets("KEY:base64={codec.base64("{private_key}\n")}", tool => {
    log = private_key.lines().map(line => "{lead}{line}\n").join("")
    expect tool.run("secrets", input: "{log}whole: {private_key}\n") == CommandResult {
      stdout: "{lead}***\n{lead}***\n{lead}***\n{lead}Lg==\n{lead}***\nwhole: ***\n",
      stderr: "KEY 5\n",
    }
  })
}

test "a line of 16 bytes is masked in every form, and one of 15 isn't" with scenarios {
  value = "\{\r\n  sixteen/bytes-16\r\n  fifteen-bytes15\r\n}\r\n"
  with_secrets("CONF:base64={codec.base64(value)}", tool => {
    expect tool.masked("\{ sixteen/\u{1b}[1mbytes\n-16 fifteen-bytes15 }")
      == "\{ ***\u{1b}[1m fifteen-bytes15 }"
    expect tool.run("secrets", input: "sixteen%2Fbytes-16, c2l4dGVlbi9ieXRlcy0xNg==.")
      == CommandResult { stdout: "***, ***.", stderr: "CONF 2\n" }
  })
}

// A value of this size, whose lines after the first are too short to be masked by themselves.
fn large_value(first_line: Str, size: Int) -> Text {
  "{first_line}\n{List.filled_by(size, i => "{i}").join("\n")}".first_bytes(size)
}

fn large_value_warning(line_number: Int) -> Text {
  "logmask: line {line_number} of the secrets: "
    + "the value has more than 8192 bytes, so it gets basic forms only\n"
}

test "a value of over 8,192 bytes gets only the basic forms, and so do its lines" with scenarios {
  at_limit = codec.base64(large_value("at-the-limit/8192", 8192))
  over_limit = codec.base64(large_value("over-the-limit/8193", 8193))
  (at_hex, over_hex) = (codec.hex("at-the-limit/8192"), codec.hex("over-the-limit/8193"))
  log = "at-the-limit/8192, {at_hex}, YXQtdGhlLWxpbWl0LzgxOTI=.\n"
    + "over-the-limit/8193, {over_hex}, b3Zlci10aGUtbGltaXQvODE5Mw==.\n"
  with_secrets("A:base64={at_limit}\nB:base64={over_limit}\n", tool => {
    expect tool.run("secrets", input: log) == match tool.scope {
      :basic => CommandResult {
        stdout: "***, {at_hex}, ***.\n***, {over_hex}, ***.\n",
        stderr: "A 2\nB 2\n",
      }
      :full => CommandResult {
        stdout: "***, ***, ***.\n***, {over_hex}, ***.\n",
        stderr: "{large_value_warning(2)}A 3\nB 2\n",
      }
    }
  })
}

test "each large value is warned of by its line, before the log is read" with scenarios {
  // The first is large only with its quotes, which decides for the bare value too.
  bare = large_value("a", 8191).replace("\n", ",")
  with_scope(:full, "# keys\r\n\r\nA='{bare}'\r\nB=hunter2\r\nC={bare}yz\r\n", tool => {
    process = tool.start("secrets --counts c")
    warnings = large_value_warning(3) + large_value_warning(5)
    expect becomes_true(1s, () => process.stderr() == warnings)

    process.type_text("{bare}. {codec.hex(bare)}.")
    process.close_input()
    expect process.wait_for_exit(1s) == 0
    expect process.stdout() == "***. {codec.hex(bare)}." and process.stderr() == warnings
  })
}

test "a refused run has no warning of a large value" with scenarios {
  (rest, arguments) = each(
    ("hunter2", "secrets"),
    ("B=a***###~~~███¤¤¤", "secrets"),
    ("", "secrets --counts secrets"),
  )

  with_secrets("A:base64={codec.base64(large_value("a", 8193))}\n{rest}", tool => {
    result = tool.run(arguments)
    expect result.exit_code == 2 and not result.stderr.contains("basic forms only")
  })
}

test "each secret gets a count, in the order of the list" with scenarios {
  with_secrets("Z=abcdef\nB=defghi\nSAME=abcdef\nUNUSED=qwerty", tool => {
    log = "abcdefghi, YWJjZGVm."
    counts = "Z 2\nB 1\nSAME 2\nUNUSED 0\n"
    expect tool.run("secrets", input: log) == CommandResult { stdout: "***, ***.", stderr: counts }
    expect tool.run("secrets --counts c", input: log) == CommandResult { stdout: "***, ***." }
    expect read_file("c") == counts
  })
}

test "the counts hide a name that has a secret in it" with scenarios {
  with_secrets("db.admin=admin", tool => {
    expect tool.run("secrets", input: "admin") == CommandResult { stdout: "***", stderr: "*** 1\n" }
  })
}

test "the counts never replace the secrets, and losing them is a failure" with scenarios {
  with_secrets("A=hunter2", tool => {
    expect tool.run("secrets --counts ./secrets", input: "x hunter2.\n")
      == CommandResult { exit_code: 2, stderr: "logmask: --counts would overwrite the secrets\n" }
    expect read_file("secrets") == "A=hunter2"

    result = tool.run("secrets --counts missing/c", input: "hunter2")
    expect result.exit_code == 3 and result.stdout == "***"
  })
}

test "an error doesn't show the path of the counts, which may have a secret in it" with scenarios {
  with_secrets("A=admin", tool => {
    expect tool.run("secrets --counts admin/c") == CommandResult {
      exit_code: 3,
      stderr: "logmask: the counts are lost: no such file or folder\n",
    }
  })
}

test "a list that's passed in place of its path isn't printed" with scenarios {
  with_secrets("", tool => {
    result = tool.run("-- DB=hunter2")
    expect result.exit_code == 2 and not result.stderr.contains("hunter2")
  })
}

// Until the list has been read, nobody knows what's secret. So no argument may be shown.
test "no message shows an argument, whatever it looks like and wherever it stands" with scenarios {
  lead = each("", "--", "secrets", "secrets --counts", "--counts c --")
  shape = each(
    "@",
    "A=@",
    "@/x",
    "secrets/@",
    "-@",
    "--@",
    "--@=@",
    "-----@",
    "--help=@",
    "--basic=@",
    "-h@",
  )
  with_secrets("A=hunter2", tool => {
    result = tool.run("{lead} {shape.replace("@", "Qz7pw")}")
    expect not (result.stdout + result.stderr).contains("Q")
  })
}

test "a mask never completes a secret" with scenarios {
  with_secrets("A=hunter2\nB=pass*", tool => { expect tool.masked("passhunter2") == "pass###" })
}

test "the third mask is used if secrets rule out the first two" with scenarios {
  with_secrets("A=pass*\nB=#k9vQ\nC=hunter2\n", tool => {
    expect tool.run("secrets --counts /dev/stdout", input: "passhunter2, pass*, #k9vQ, hunter")
      == CommandResult { stdout: "pass~~~, ~~~, ~~~, hunterA 1\nB 1\nC 1\n" }
  })
}

test "a list that leaves no safe mask is refused" with scenarios {
  with_secrets("A=a***###~~~███¤¤¤", tool => {
    expect tool.run(each("secrets", "secrets --counts /dev/stdout"), input: "b\n")
      == CommandResult { exit_code: 2, stderr: "logmask: every mask could be part of a secret\n" }
  })
}

test "text comes out while the input is still open" with scenarios {
  with_secrets("A=hunter2", tool => {
    process = tool.start("secrets")
    for (typed, shown) in [("1: hun", "1: "), ("ter2", "1: ***"), (", hunt", "1: ***, ")] {
      process.type_text(typed)
      expect becomes_true(1s, () => process.stdout() == shown)
    }

    process.close_input()
    expect process.wait_for_exit(1s) == 0
    expect process.stdout() == "1: ***, hunt"
  })
}

test "without a good list, none of the log is written, and the message shows no secret"
    with scenarios {
  with_secrets("A=b\nhunter2\n", tool => {
    expect tool.run("secrets", input: "hunter2") == CommandResult {
      exit_code: 2,
      stderr: "logmask: line 2 of the secrets: expected NAME=VALUE or NAME:base64=VALUE\n",
    }

    expect tool.run("x", input: "hunter2") == CommandResult {
      exit_code: 2,
      stderr: "logmask: can't read the file of secrets: no such file or folder\n",
    }
  })
}

test "a bare token is refused, even with white space after it" with scenarios {
  token = "bXlzZWNyZXRwYXNzZHh4eA=="
  with_secrets(token + each(" \n", "\t\n", "\r"), tool => {
    expect tool.run("secrets", input: "auth {token}\n") == CommandResult {
      exit_code: 2,
      stderr: "logmask: line 1 of the secrets: expected NAME=VALUE or NAME:base64=VALUE\n",
    }
  })
}

// The list is refused, with no log and no counts.
fn check_ambiguous(listed: Str, log: Str, line_number: Int, reason: Str) {
  way_out = "NAME:base64=VALUE takes any value literally"
  with_secrets(listed, tool => {
    expect tool.run("secrets", input: log) == CommandResult {
      exit_code: 2,
      stderr: "logmask: line {line_number} of the secrets: {reason}; {way_out}\n",
    }
  })
}

test "a list that could be misread is refused, with the line, the reason and the way out"
    with scenarios {
  (listed, line_number, reason) = each(
    ("A=hunter2 # db\n", 1, "a # after a space or tab could start a comment"),
    ("A=\"pa\\\"ss99\"\n", 1, "a backslash in quotes could be an escape"),
    ("A=hunter2\rB=swordfish\r", 1, "a CR with text after it could end the line"),
    ("A=hunter2\n# db\rB=swordfish\n", 2, "a CR with text after it could end the line"),
  )

  check_ambiguous(listed, "hunter2 pa\"ss99 swordfish.\n", line_number, reason)
}

test "a quoted value that goes on past its line or its closing quote is refused" with scenarios {
  key = "Zk3vTq8LmNbYcRdFgHsZaW1uXo7PeJ4iKy2BtC6DwE9GfUhVjSlAnMpOrQ5xIz0a\nkJxWvTqLmNbYcRdFgHsZaQ=="
  (listed, log) = each(
    ("KEY=\"{key}\"\n", "{key}\n"),
    ("A=\"hunter2\";\n", "x hunter2.\n"),
    ("A='it'\"'\"'s-k9vQ'\n", "x it's-k9vQ.\n"),
  )

  check_ambiguous(listed, log, 1, "the first quote is left open or closed early")
}

test "a list from env -0 is refused" with scenarios {
  listed = "A=hunter2\u{0}B=swordfish\u{0}"
  check_ambiguous(listed, "hunter2 swordfish.\n", 1, "a NUL byte could end the line")
}

test "CRLF, and a # or a backslash that has only one meaning, are accepted" with scenarios {
  with_secrets("# the # list\r\nA=ab#cd\r\nB=pa\\ss\r\nC:base64=aHVudGVyMiAjIGRi\r\n", tool => {
    expect tool.run("secrets", input: "ab#cd, pa\\ss, hunter2 # db, hunter2.\n")
      == CommandResult { stdout: "***, ***, ***, hunter2.\n", stderr: "A 1\nB 1\nC 1\n" }
  })
}

test "other quotes and = signs are accepted, and :base64 takes any value" with scenarios {
  listed = "A=\"it's-k9vQ\"\nB= '\{\"p\":\"x9Zq\"}' \nC=ab\"cd'77\nD==wR4z==\n"
    + "E:base64=Imh1bnRlcjIiOw==\nF:base64=bnVsAGJ5dGU=\n"
  log = `it's-k9vQ, {"p":"x9Zq"}, ab"cd'77, =wR4z==, "hunter2";, hunter2, ` + "nul\u{0}byte.\n"
  with_secrets(listed, tool => {
    expect tool.run("secrets", input: log) == CommandResult {
      stdout: "***, ***, ***, ***, ***, hunter2, ***.\n",
      stderr: "A 1\nB 1\nC 1\nD 1\nE 1\nF 1\n",
    }
  })
}

test "a name can't be used twice, even by the two kinds of line" with scenarios {
  with_secrets("A=hunter2\nB=swordfish\nA:base64=bWFuZ28tNzc=\n", tool => {
    expect tool.run("secrets --counts /dev/stdout", input: "hunter2 mango-77\n") == CommandResult {
      exit_code: 2,
      stderr: "logmask: line 3 of the secrets: this name is already in use\n",
    }
  })
}

test "a value is masked with and without its spaces and quotes, and a binary one only whole"
    with scenarios {
  with_secrets("A=  two words  \nB=\"==\"\nC:base64=c2l4dGVlbi1ieXRlcy1sb25nCv8=\n", tool => {
    log = "[  two words  ] [two words] a == b, sixteen-bytes-long.\n"
    expect tool.run("secrets --counts /dev/stdout", input: log)
      == CommandResult { stdout: "[***] [***] a *** b, sixteen-bytes-long.\nA 2\nB 1\nC 0\n" }
  })
}

test "an empty list passes the log through, with a warning" with scenarios {
  with_secrets("", tool => {
    expect tool.run("secrets", input: "a\n") == CommandResult {
      stdout: "a\n",
      stderr: "logmask: no secrets are listed, so nothing is masked\n",
    }
  })
}

test "a list of only comments and blank lines is empty too" with scenarios {
  log = "\u{1b}[32mok\u{1b}[0m hunter2\r\n"
  with_secrets("# none yet\n\n", tool => {
    expect tool.run("secrets --counts /dev/stdout", input: log) == CommandResult {
      stdout: log,
      stderr: "logmask: no secrets are listed, so nothing is masked\n",
    }
  })
}

test "a reader that goes away ends the tool with 3" with scenarios {
  with_secrets("A=hunter2", tool => {
    process = tool.start("secrets")
    process.close_output()
    process.type_text("done.\n")
    expect process.wait_for_exit(1s) == 3
  })
}

test "after a signal, the tail is dropped and no counts are written" with scenarios {
  signal = each(unix.SignalKind.int, :term, :hup)
  arguments = each("secrets", "secrets --counts c")
  with_secrets("A=hunter2", tool => {
    process = tool.start(arguments)
    process.type_text("hunter2, hunter")
    expect becomes_true(1s, () => process.stdout() == "***, ")

    process.signal(signal)
    expect process.wait_for_exit(1s) == 128 + signal.number
    expect process.stdout() == "***, " and process.stderr() == "" and read_file("c") is none
  })
}

// This looks only at the output, and not at where the masks should go.
test "no secret can be read from the output, even with the help of the masks" (seed: u32)
    with scenarios {
  var rng = random.new(seed)
  scope = each(Scope.all)
  letters = "am1*#\"&['\\<\t".bytes
  values =
    List.filled_by(3, _ => List.filled_by(2 + rng.below(4), _ => letters[rng.below(letters.size)]))
  shown = values.flat_map(value => model_forms.of(value, scope))
  interruptions: List<[u8]> = ["\n", "\r\n", "\u{1b}[1m", "\u{1b}[", values[0], values[1]]

  var log = List<u8>()
  while log.size < 200 {
    for byte in if rng.below(2) == 0 {
      values[rng.below(3)]
    } else {
      shown[rng.below(shown.size)]
    } {
      if rng.below(4) == 0 { log.extend(interruptions[rng.below(interruptions.size)]) }
      if rng.below(10) > 0 { log.push(byte) }
    }
  }

  with_scope(
    scope,
    List.filled_by(3, i => "S{i}:base64={codec.base64(values[i])}").join("\n"),
    tool => {
      result = tool.run("secrets", input: log)
      expect result.exit_code == 0
      for text in [copy result.stdout.bytes, model.visible(result.stdout)] {
        expect not shown.any(form => text.contains(form))
      }
    },
  )
}

// It has this many bytes apart from its color code, and no space around it.
fn random_line(edit rng: random.Rng, size: Int) -> Text {
  var line = "("
  while line.size < size - 2 {
    line += pick(edit rng, ["a", "Z", " ", "é", `"`, "'", `\`, "&"])
  }

  line + pick(edit rng, ["", "\u{1b}[1;31m", "\u{1b}(B", "\u{f}"]) + ")".repeat(size - line.size)
}

// Those lines have just one kind of color setting.
fn mask_of_lines(text: [u8]) -> Text {
  "***" + "\u{1b}[1;31m".repeat(text.utf8_lossy().count("\u{1b}[1;31m"))
}

test "just the long lines of a UTF-8 secret are masked by themselves, and the whole only once" (
  seed: u32,
) with scenarios {
  var rng = random.new(seed), value = List<u8>(), log = List<List<u8>>(), expected = List<Text>()
  scope = each(Scope.all)
  is_utf8 = rng.below(4) > 0
  for i in 0..2 + rng.below(3) {
    size = 14 + rng.below(5)
    line = random_line(edit rng, size)
    if i > 0 { value.extend(pick(edit rng, ["\n", "\r", "\r\n", "\n \n"])) }
    value.extend(pick(edit rng, ["", "  ", "\t"]) + line + pick(edit rng, ["", " ", "\u{c}"]))

    is_masked = is_utf8 and size >= 16
    for form in model_forms.of(line, scope) + [copy line.bytes] {
      expected.push(if is_masked { mask_of_lines(form) } else { form.utf8_lossy() })
      log.push(form)
    }
  }

  if not is_utf8 { value.extend(['\n', 0xff]) }
  expected.push(mask_of_lines(value))
  log.push(value)
  with_scope(scope, "A=hunter2\nB:base64={codec.base64(value)}", tool => {
    expect tool.run("secrets", input: log.join("\n#8 |")) == CommandResult {
      stdout: expected.join("\n#8 |"),
      stderr: "A 0\nB {expected.count(text => text.starts_with("***"))}\n",
    }
  })
}

test "losing the counts on standard error is a failure too"
    with Stderr = unix.FakeStderr { fails: true } {
  expect write_counts(none, ["A"], [1]) fails Failure.write_failed(_)
}

test "if a read fails, the tail isn't released" with Stdout = system.FakeStdout.new() {
  Stdin.read.answer_next(:ok(copy "a hunter".bytes))
  Stdin.read.answer_next(:failed(:denied))
  masker = Masker.new([Pattern { bytes: copy "hunter2".bytes, owner: 0 }], 1, "***")
  expect mask_log(masker) fails Failure.bad_input(_)
  expect Stdout.write_unbuffered.calls.map(call => call.args.data) == [copy "a ".bytes]
}
