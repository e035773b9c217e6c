// A log that's still arriving: what's held back, and what a signal or a closed pipe does.
import unix
import server/scenarios { becomes_true, read_file }
import ../main { with_secrets }

test "text comes out while the input is still open" with scenarios {
  with_secrets("A=hunter2", tool => {
    process = tool.start("secrets")
    for (typed, shown) in [("1: hun", "1: "), ("ter2", "1: ***"), (", hunt", "1: ***, ")] {
      process.type_text(typed)
      expect becomes_true(1s, () => process.stdout() == shown)
    }

    process.close_input()
    expect process.wait_for_exit(1s) == 0
    expect process.stdout() == "1: ***, hunt"
  })
}

test "every form that's watched counts toward the tail's bound" with scenarios {
  with_secrets("A=hunter2", tool => {
    // The longest basic form is aHVudGVyMg==. After one other byte, its own base64 takes 18 digits.
    longest = if tool.scope is :basic { 12 } else { 18 }
    held = "hun" + "\n".repeat(65_536 + 64 * longest - 3)
    expect tool.masked("{held}.") == "{held}."
    expect tool.masked("{held}\n.") == "***."
  })
}

test "a reader that goes away ends the tool with 3" with scenarios {
  with_secrets("A=hunter2", tool => {
    process = tool.start("secrets")
    process.close_output()
    process.type_text("done.\n")
    expect process.wait_for_exit(1s) == 3
  })
}

test "after a signal, the tail is dropped and no counts are written" with scenarios {
  signal = each(unix.SignalKind.int, :term, :hup)
  arguments = each("secrets", "secrets --counts c")
  with_secrets("A=hunter2", tool => {
    process = tool.start(arguments)
    process.type_text("hunter2, hunter")
    expect becomes_true(1s, () => process.stdout() == "***, ")

    process.signal(signal)
    expect process.wait_for_exit(1s) == 128 + signal.number
    expect process.stdout() == "***, " and process.stderr() == "" and read_file("c") is none
  })
}
