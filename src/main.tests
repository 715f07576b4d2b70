// These tests run the real main and the real C code, on a simulated machine.
import server/scenarios { CommandResult, run_command, write_file }
import ./columns { Columns }
import ./old_writer { OldWriter }

const small_batch = """
  report slip
  negatives brackets
  end
  report bill
  row -1 Fee
  total
  end
  """

fn with_tool(scene: fn()) {
  scenarios.run(main, autostart: false, files: [("small", small_batch)], scene)
}

fn refused(message: Str) -> CommandResult {
  CommandResult { exit_code: 2, stderr: "reports: {message}\n" }
}

test "the old writer prints the reports in the order that's asked for" with scenarios {
  with_tool(() => {
    expect run_command("print small --old").stdout.contains("(1.00)")
    expect run_command("print small --old --order bill,slip").stdout.contains("-1.00")
  })
}

test "the replacement prints a report as if it were by itself" with scenarios {
  with_tool(() => {
    alone = run_command("print small --old --order bill")
    expect alone.stdout.contains("-1.00")
    expect run_command("print small") == alone
    expect run_command("print small --order bill,slip") == alone
  })
}

test "compare names the earlier calls behind each changed page" with scenarios {
  with_tool(() => {
    write_file(
      "four",
      """
        report slip
        negatives brackets
        report tidy
        total
        end
        report list
        row 2
        row 3
        end
        report bill
        page-length 6
        label-width 15
        amount-width 6
        row 1
        row 1
        row 1
        row -1
        """,
    )
    expected = """
      In the order slip,tidy,list,bill
        old writer: bill, page 1
          page 1, line 6, alone |Carried forward   3.00
          page 1, line 6, here  |Carried forward   8.00
          rw_running_sum = 5.00
            left by list: rw_row at lines 7-8
        old writer: bill, page 2
          page 2, line 3, alone |Brought forward   3.00
          page 2, line 3, here  |Brought forward   8.00
          rw_negatives = brackets
            left by slip: rw_set_negatives at line 2
          rw_running_sum = 5.00
            left by list: rw_row at lines 7-8

      bill is spoiled by list, through rw_running_sum
      bill is spoiled by slip, through rw_negatives
      Pages changed in 2 orders: 2 in the old writer, 0 in the replacement\n
      """
    expect run_command("compare four --order slip,tidy,list,bill --order tidy,bill")
      == CommandResult { exit_code: 1, stdout: expected }
  })
}

test "compare exits with 0 only if no order changes a page" with scenarios {
  with_tool(() => {
    expect run_command("compare small").exit_code == 1
    expect run_command("compare small --order bill,slip") == CommandResult {
      stdout: "Pages changed in 1 order: 0 in the old writer, 0 in the replacement\n",
    }
  })
}

test "bad input is refused, and nothing is printed" with scenarios {
  with_tool(() => {
    write_file("bad", "report a\nrow 1\nsubtotal\n")
    expect run_command("print bad") == refused("bad:3: a subtotal needs an open group")
    expect run_command("compare small --order slip,bill --order x")
      == refused("--order: there's no report named \"x\"")
    expect run_command("print gone") == refused("gone: no such file or folder")
    expect run_command("print small --order bill,x")
      == refused("--order: there's no report named \"x\"")
    expect run_command("print small --order bill,bill") == refused("--order: bill is named twice")
  })
}

test "the largest amounts are carried exactly, and add up across reports" with scenarios {
  with_tool(() => {
    rows = "row -92233720368547758.06\nrow 0\nrow 0\nsubtotal\n"
    write_file("large", "report a\npage-length 6\ngroup G\n{rows}end\nreport b\nrow -0.01\ntotal")
    printed = run_command("print large")
    expect printed.exit_code == 0
    for label in ["Carried forward", "Brought forward"] {
      expect printed.stdout.contains("{label.pad_end(32)} -92,233,720,368,547,758.06\n")
    }

    compared = run_command("compare large")
    expect compared.exit_code == 1
    expect compared.stdout.contains("here  |{"Total".pad_end(32)} -92,233,720,368,547,758.07\n")
  })
}

test "a C call that doesn't answer stops the command with exit code 4" with scenarios {
  with_tool(() => {
    unanswered = CommandResult { exit_code: 4, stderr: "reports: the C code didn't answer\n" }
    Columns.format.answer_next(:malformed)
    expect run_command("print small") == unanswered
    OldWriter.run.answer_next(:malformed)
    expect run_command("print small --old") == unanswered
    OldWriter.replay.answer_next(:malformed)
    expect run_command("compare small") == unanswered
  })
}

const batch_with_resets = "report a\nlabel-width 8\nrow 1 x\nend\n"
  + "reset rw_running_sum\nreset rw_label_width\nreset rw_label_width\n"
  + "report b\nrow 2 y\ntotal\nend\nreport blank\neject\n"

test "with resets, both writers print each report as if it were by itself" with scenarios {
  with_tool(() => {
    write_file("b.batch", batch_with_resets)
    expected = """
      a                Page 1
      -----------------------
      x                  1.00
      \x0cb                                        Page 1
      -----------------------------------------------
      y                                          2.00
      Total                                      2.00
      \x0c
      """
    expect run_command("print b.batch") == CommandResult { stdout: expected }
    expect run_command("print b.batch --old") == CommandResult { stdout: expected }
  })
}

test "compare doesn't blame rows that a reset has cleared" with scenarios {
  with_tool(() => {
    write_file(
      "b.batch",
      "report a\nrow 5 x\nend\nreport b\nrow 7 y\nend\nreset rw_running_sum\n"
        + "report c\nrow 2 z\nend\nreport d\nrow 1 w\ntotal\nend\n",
    )
    expected = """
      In the order a,b,c,d
        old writer: d, page 1
          page 1, line 4, alone |Total                                      1.00
          page 1, line 4, here  |Total                                      3.00
          rw_running_sum = 2.00
            left by c: rw_row at line 9

      d is spoiled by c, through rw_running_sum
      Pages changed in 1 order: 1 in the old writer, 0 in the replacement\n
      """
    expect run_command("compare b.batch --order a,b,c,d")
      == CommandResult { exit_code: 1, stdout: expected }
  })
}
