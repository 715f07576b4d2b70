// What the commands refuse, and how they stop if the C code fails.
import server/scenarios { CommandResult, run_command, write_file }
import ../columns { Columns }
import ../old_writer { OldWriter }
import ./fixtures { with_tool }

fn refused(message: Str) -> CommandResult {
  CommandResult { exit_code: 2, stderr: "reports: {message}\n" }
}

test "bad input is refused, and nothing is printed" with scenarios {
  with_tool(() => {
    write_file("bad", "report a\nrow 1\nsubtotal\n")
    expect run_command("print bad") == refused("bad:3: a subtotal needs an open group")
    expect run_command("compare small --order slip,bill --order x")
      == refused("--order: there's no report named \"x\"")
    expect run_command("mend bad") == refused("bad:3: a subtotal needs an open group")
    expect run_command("print gone") == refused("gone: no such file or folder")
    expect run_command("print small --order bill,x")
      == refused("--order: there's no report named \"x\"")
    expect run_command("print small --order bill,bill") == refused("--order: bill is named twice")
  })
}

test "the message for an unknown word lists new-page" with scenarios {
  with_tool(() => {
    write_file("b.batch", "report a\nrow 1 x\nnewpage\nrow 2 y\nend\n")
    words = "report, a setting, group, row, subtotal, new-page, total, eject, end or reset"
    expect run_command("print b.batch") == refused("b.batch:3: expected {words}")
  })
}

test "a new-page under the total is refused" with scenarios {
  with_tool(() => {
    write_file("b.batch", "report a\nrow 1 x\ntotal\nnew-page\nend\n")
    order = "a report has its settings, then groups and rows, then one total, then eject or end"
    expect run_command("print b.batch") == refused("b.batch:4: {order}")
  })
}

test "mend --edited refuses a call under a reset" with scenarios {
  with_tool(() => {
    write_file("b.batch", "report a\nrow 1 x\nreset rw_running_sum\nend\n")
    expect run_command("mend b.batch --edited")
      == refused("b.batch:4: only another reset may follow a reset in its report")
  })
}

const bad_amount = "expected an amount with at most two decimal places, such as -12.50"

test "an amount with a third decimal place or an exponent is refused at its line" with scenarios {
  with_tool(() => {
    write_file("b.batch", "report rent\nrow 950.00 Flat 1\nrow 1.000 Flat 2\ntotal\nend\n")
    expect run_command("print b.batch") == refused("b.batch:3: {bad_amount}")
    write_file("b.batch", "report rent\nrow 1e3 Flat 1\nend\n")
    expect run_command("mend b.batch --edited") == refused("b.batch:2: {bad_amount}")
  })
}

test "the amount that takes a batch over the limit is refused, whatever its sign" with scenarios {
  with_tool(() => {
    write_file("b.batch", "report a\nrow -92233720368547758.07 x\nend\nreport b\nrow 0.01 y\nend\n")
    expect run_command("print b.batch")
      == refused("b.batch:5: the batch's amounts add up to more than the old writer can hold")
  })
}

test "a batch that the shell has emptied is refused" with scenarios {
  with_tool(() => {
    write_file("b.batch", "")
    expect run_command("mend b.batch --edited") == refused("b.batch: the batch has no reports")
  })
}

type SkippedLine = empty | spaces | comment | commented_report

test "every command refuses a batch of blank lines and comments, but not one with an empty report" (
  lines: List<SkippedLine>,
  has_byte_order_mark: Bool,
) with scenarios {
  var text = if has_byte_order_mark { "\u{feff}" } else { "" }
  for line in lines {
    text.add(match line {
      :empty => "\n"
      :spaces => " \t\r\n"
      :comment => "# Month end\n"
      :commented_report => "  #report a\n"
    })
  }

  with_tool(() => {
    write_file("none", text)
    write_file("one", "{text}report a")
    for command in ["print", "print --old", "print --order a", "compare", "mend", "mend --edited"] {
      expect run_command("{command} none") == refused("none: the batch has no reports")
      expect run_command("{command} one").exit_code == 0
    }
  })
}

test "a batch with no reports and some other mistake is refused for that mistake" with scenarios {
  with_tool(() => {
    write_file("b.batch", "# Rent\nrow 1 x\n")
    expect run_command("print b.batch") == refused("b.batch:2: expected `report NAME TITLE` first")
  })
}

test "compare refuses a mistake in a later order before it tries the first" with scenarios {
  with_tool(() => {
    write_file("b.batch", "report a\nrow 1 x\nend\nreport b\ntotal\nend\n")
    expect run_command("compare b.batch --order a,b --order b,a,b")
      == refused("--order: b is named twice")
  })
}

test "print refuses a second --order, even one that's the same" with scenarios {
  options = "{each("", "--old ")}--order rent --order {each("payroll", "rent")}"
  with_tool(() => {
    write_file("b.batch", "report rent\nrow 1 x\ntotal\nend\nreport payroll\nrow 2 y\ntotal\nend\n")
    printed = run_command("print b.batch {options}")
    expect printed.exit_code == 2 and printed.stdout == ""
    expect printed.stderr.contains("--order") and printed.stderr.contains("with commas")
  })
}

test "a flag may be repeated, and so may an order that's given to compare" with scenarios {
  with_tool(() => {
    expect run_command("print small --old --old") == run_command("print small --old")
    expect run_command("mend small --edited --edited") == run_command("mend small --edited")
    expect run_command("compare small --order bill --order bill") == CommandResult {
      stdout: "Pages changed in 2 orders: 0 in the old writer, 0 in the replacement\n",
    }
  })
}

test "a C call that doesn't answer stops the command with exit code 4" with scenarios {
  with_tool(() => {
    unanswered = CommandResult { exit_code: 4, stderr: "reports: the C code didn't answer\n" }
    Columns.format.answer_next(:malformed)
    expect run_command("print small") == unanswered
    OldWriter.run.answer_next(:malformed)
    expect run_command("print small --old") == unanswered
    OldWriter.replay.answer_next(:malformed)
    expect run_command("compare small") == unanswered
    OldWriter.run.answer_next(:malformed)
    expect run_command("mend small") == unanswered
    OldWriter.run.answer_next(:malformed)
    expect run_command("mend small --edited") == unanswered
    OldWriter.replay.answer_next(:malformed)
    expect run_command("mend small") == unanswered
  })
}
