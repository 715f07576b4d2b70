// These tests run the real main and the real C code, on a simulated machine.
import server/scenarios { CommandResult, run_command, write_file }

const small_batch = """
  report slip
  negatives brackets
  end
  report bill
  row -1 Fee
  total
  end
  """

fn with_tool(scene: fn()) {
  scenarios.run(main, autostart: false, files: [("small", small_batch)], scene)
}

fn refused(message: Str) -> CommandResult {
  CommandResult { exit_code: 2, stderr: "reports: {message}\n" }
}

test "the old writer prints the reports in the order that's asked for" with scenarios {
  with_tool(() => {
    expect run_command("print small --old").stdout.contains("(1.00)")
    expect run_command("print small --old --order bill,slip").stdout.contains("-1.00")
  })
}

test "the replacement prints a report as if it were by itself" with scenarios {
  with_tool(() => {
    alone = run_command("print small --old --order bill")
    expect alone.stdout.contains("-1.00")
    expect run_command("print small") == alone
    expect run_command("print small --order bill,slip") == alone
  })
}

test "bad input is refused, and nothing is printed" with scenarios {
  with_tool(() => {
    write_file("bad", "report a\nrow 1\nsubtotal\n")
    expect run_command("print bad") == refused("bad:3: a subtotal needs an open group")
    expect run_command("print gone") == refused("gone: no such file or folder")
    expect run_command("print small --order bill,x")
      == refused("--order: there's no report named \"x\"")
    expect run_command("print small --order bill,bill") == refused("--order: bill is named twice")
  })
}
