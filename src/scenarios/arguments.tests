// The command line, which no message may quote.
import server/scenarios
import ../main { with_scope, with_secrets }

test "--basic takes no value, and the help explains it" with scenarios {
  with_scope(:full, "A=hunter2", tool => {
    for arguments in ["--basic=true", "--basic=false", "--basic=", "--basic true"] {
      result = tool.run("secrets {arguments}", input: "log")
      expect result.exit_code == 2 and result.stdout == ""
    }

    help = tool.run("--help").stdout
    expect help.contains("--basic") and help.contains("only the basic forms")
  })
}

test "a list that's passed in place of its path isn't printed" with scenarios {
  with_secrets("", tool => {
    result = tool.run("-- DB=hunter2")
    expect result.exit_code == 2 and not result.stderr.contains("hunter2")
  })
}

// Until the list has been read, nobody knows what's secret. So no argument may be shown.
test "no message shows an argument, whatever it looks like and wherever it stands" with scenarios {
  lead = each("", "--", "secrets", "secrets --counts", "--counts c --")
  shape = each(
    "@",
    "A=@",
    "@/x",
    "secrets/@",
    "-@",
    "--@",
    "--@=@",
    "-----@",
    "--help=@",
    "--basic=@",
    "-h@",
  )
  with_secrets("A=hunter2", tool => {
    result = tool.run("{lead} {shape.replace("@", "Qz7pw")}")
    expect not (result.stdout + result.stderr).contains("Q")
  })
}
