// The counts, and where they're written.
import server/scenarios { CommandResult, read_file }
import ../main { with_secrets }

test "each secret gets a count, in the order of the list" with scenarios {
  with_secrets("Z=abcdef\nB=defghi\nSAME=abcdef\nUNUSED=qwerty", tool => {
    log = "abcdefghi, YWJjZGVm."
    counts = "Z 2\nB 1\nSAME 2\nUNUSED 0\n"
    expect tool.run("secrets", input: log) == CommandResult { stdout: "***, ***.", stderr: counts }
    expect tool.run("secrets --counts c", input: log) == CommandResult { stdout: "***, ***." }
    expect read_file("c") == counts
  })
}

test "the counts hide a name that has a secret in it" with scenarios {
  with_secrets("db.admin=admin", tool => {
    expect tool.run("secrets", input: "admin") == CommandResult { stdout: "***", stderr: "*** 1\n" }
  })
}

test "the counts never replace the secrets, and losing them is a failure" with scenarios {
  with_secrets("A=hunter2", tool => {
    expect tool.run("secrets --counts ./secrets", input: "x hunter2.\n")
      == CommandResult { exit_code: 2, stderr: "logmask: --counts would overwrite the secrets\n" }
    expect read_file("secrets") == "A=hunter2"

    result = tool.run("secrets --counts missing/c", input: "hunter2")
    expect result.exit_code == 3 and result.stdout == "***"
  })
}

test "an error doesn't show the path of the counts, which may have a secret in it" with scenarios {
  with_secrets("A=admin", tool => {
    expect tool.run("secrets --counts admin/c") == CommandResult {
      exit_code: 3,
      stderr: "logmask: the counts are lost: no such file or folder\n",
    }
  })
}
