// Which lists of secrets are refused, and how the others are read.
import server/scenarios { CommandResult }
import ../main { with_secrets }

test "without a good list, none of the log is written, and the message shows no secret"
    with scenarios {
  with_secrets("A=b\nhunter2\n", tool => {
    expect tool.run("secrets", input: "hunter2") == CommandResult {
      exit_code: 2,
      stderr: "logmask: line 2 of the secrets: expected NAME=VALUE or NAME:base64=VALUE\n",
    }

    expect tool.run("x", input: "hunter2") == CommandResult {
      exit_code: 2,
      stderr: "logmask: can't read the file of secrets: no such file or folder\n",
    }
  })
}

test "a bare token is refused, even with white space after it" with scenarios {
  token = "bXlzZWNyZXRwYXNzZHh4eA=="
  with_secrets(token + each(" \n", "\t\n", "\r"), tool => {
    expect tool.run("secrets", input: "auth {token}\n") == CommandResult {
      exit_code: 2,
      stderr: "logmask: line 1 of the secrets: expected NAME=VALUE or NAME:base64=VALUE\n",
    }
  })
}

// The list is refused, with no log and no counts.
fn check_ambiguous(listed: Str, log: Str, line_number: Int, reason: Str) {
  way_out = "NAME:base64=VALUE takes any value literally"
  with_secrets(listed, tool => {
    expect tool.run("secrets", input: log) == CommandResult {
      exit_code: 2,
      stderr: "logmask: line {line_number} of the secrets: {reason}; {way_out}\n",
    }
  })
}

test "a list that could be misread is refused, with the line, the reason and the way out"
    with scenarios {
  (listed, line_number, reason) = each(
    ("A=hunter2 # db\n", 1, "a # after a space or tab could start a comment"),
    ("A=\"pa\\\"ss99\"\n", 1, "a backslash in quotes could be an escape"),
    ("A=hunter2\rB=swordfish\r", 1, "a CR with text after it could end the line"),
    ("A=hunter2\n# db\rB=swordfish\n", 2, "a CR with text after it could end the line"),
  )

  check_ambiguous(listed, "hunter2 pa\"ss99 swordfish.\n", line_number, reason)
}

test "a quoted value that goes on past its line or its closing quote is refused" with scenarios {
  key = "Zk3vTq8LmNbYcRdFgHsZaW1uXo7PeJ4iKy2BtC6DwE9GfUhVjSlAnMpOrQ5xIz0a\nkJxWvTqLmNbYcRdFgHsZaQ=="
  (listed, log) = each(
    ("KEY=\"{key}\"\n", "{key}\n"),
    ("A=\"hunter2\";\n", "x hunter2.\n"),
    ("A='it'\"'\"'s-k9vQ'\n", "x it's-k9vQ.\n"),
  )

  check_ambiguous(listed, log, 1, "the first quote is left open or closed early")
}

test "a list from env -0 is refused" with scenarios {
  listed = "A=hunter2\u{0}B=swordfish\u{0}"
  check_ambiguous(listed, "hunter2 swordfish.\n", 1, "a NUL byte could end the line")
}

test "CRLF, and a # or a backslash that has only one meaning, are accepted" with scenarios {
  with_secrets("# the # list\r\nA=ab#cd\r\nB=pa\\ss\r\nC:base64=aHVudGVyMiAjIGRi\r\n", tool => {
    expect tool.run("secrets", input: "ab#cd, pa\\ss, hunter2 # db, hunter2.\n")
      == CommandResult { stdout: "***, ***, ***, hunter2.\n", stderr: "A 1\nB 1\nC 1\n" }
  })
}

test "other quotes and = signs are accepted, and :base64 takes any value" with scenarios {
  listed = "A=\"it's-k9vQ\"\nB= '\{\"p\":\"x9Zq\"}' \nC=ab\"cd'77\nD==wR4z==\n"
    + "E:base64=Imh1bnRlcjIiOw==\nF:base64=bnVsAGJ5dGU=\n"
  log = `it's-k9vQ, {"p":"x9Zq"}, ab"cd'77, =wR4z==, "hunter2";, hunter2, ` + "nul\u{0}byte.\n"
  with_secrets(listed, tool => {
    expect tool.run("secrets", input: log) == CommandResult {
      stdout: "***, ***, ***, ***, ***, hunter2, ***.\n",
      stderr: "A 1\nB 1\nC 1\nD 1\nE 1\nF 1\n",
    }
  })
}

test "a name can't be used twice, even by the two kinds of line" with scenarios {
  with_secrets("A=hunter2\nB=swordfish\nA:base64=bWFuZ28tNzc=\n", tool => {
    expect tool.run("secrets --counts /dev/stdout", input: "hunter2 mango-77\n") == CommandResult {
      exit_code: 2,
      stderr: "logmask: line 3 of the secrets: this name is already in use\n",
    }
  })
}

test "a value is masked with and without its spaces and quotes, and a binary one only whole"
    with scenarios {
  with_secrets("A=  two words  \nB=\"==\"\nC:base64=c2l4dGVlbi1ieXRlcy1sb25nCv8=\n", tool => {
    log = "[  two words  ] [two words] a == b, sixteen-bytes-long.\n"
    expect tool.run("secrets --counts /dev/stdout", input: log)
      == CommandResult { stdout: "[***] [***] a *** b, sixteen-bytes-long.\nA 2\nB 1\nC 0\n" }
  })
}

test "an empty list passes the log through, with a warning" with scenarios {
  with_secrets("", tool => {
    expect tool.run("secrets", input: "a\n") == CommandResult {
      stdout: "a\n",
      stderr: "logmask: no secrets are listed, so nothing is masked\n",
    }
  })
}

test "a list of only comments and blank lines is empty too" with scenarios {
  log = "\u{1b}[32mok\u{1b}[0m hunter2\r\n"
  with_secrets("# none yet\n\n", tool => {
    expect tool.run("secrets --counts /dev/stdout", input: log) == CommandResult {
      stdout: log,
      stderr: "logmask: no secrets are listed, so nothing is masked\n",
    }
  })
}
