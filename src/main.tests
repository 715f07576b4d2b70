// These tests run the real main and the real C code, on a simulated machine.
import server/scenarios { CommandResult, read_file, run_command, write_file }
import ./columns { Columns }
import ./old_writer { OldWriter }

const small_batch = """
  report slip
  negatives brackets
  end
  report bill
  row -1 Fee
  total
  end
  """

fn with_tool(scene: fn()) {
  scenarios.run(main, autostart: false, files: [("small", small_batch)], scene)
}

fn refused(message: Str) -> CommandResult {
  CommandResult { exit_code: 2, stderr: "reports: {message}\n" }
}

test "the old writer prints the reports in the order that's asked for" with scenarios {
  with_tool(() => {
    expect run_command("print small --old").stdout.contains("(1.00)")
    expect run_command("print small --old --order bill,slip").stdout.contains("-1.00")
  })
}

test "the replacement prints a report as if it were by itself" with scenarios {
  with_tool(() => {
    alone = run_command("print small --old --order bill")
    expect alone.stdout.contains("-1.00")
    expect run_command("print small") == alone
    expect run_command("print small --order bill,slip") == alone
  })
}

test "compare names the earlier calls behind each changed page" with scenarios {
  with_tool(() => {
    write_file(
      "four",
      """
        report slip
        negatives brackets
        report tidy
        total
        end
        report list
        row 2
        row 3
        end
        report bill
        page-length 6
        label-width 15
        amount-width 6
        row 1
        row 1
        row 1
        row -1
        """,
    )
    expected = """
      In the order slip,tidy,list,bill
        old writer: bill, page 1
          page 1, line 6, alone |Carried forward   3.00
          page 1, line 6, here  |Carried forward   8.00
          rw_running_sum = 5.00
            left by list: rw_row at lines 7-8
        old writer: bill, page 2
          page 2, line 3, alone |Brought forward   3.00
          page 2, line 3, here  |Brought forward   8.00
          rw_negatives = brackets
            left by slip: rw_set_negatives at line 2
          rw_running_sum = 5.00
            left by list: rw_row at lines 7-8

      bill is spoiled by list, through rw_running_sum
      bill is spoiled by slip, through rw_negatives
      Pages changed in 2 orders: 2 in the old writer, 0 in the replacement\n
      """
    expect run_command("compare four --order slip,tidy,list,bill --order tidy,bill")
      == CommandResult { exit_code: 1, stdout: expected }
  })
}

test "compare exits with 0 only if no order changes a page" with scenarios {
  with_tool(() => {
    expect run_command("compare small").exit_code == 1
    expect run_command("compare small --order bill,slip") == CommandResult {
      stdout: "Pages changed in 1 order: 0 in the old writer, 0 in the replacement\n",
    }
  })
}

test "bad input is refused, and nothing is printed" with scenarios {
  with_tool(() => {
    write_file("bad", "report a\nrow 1\nsubtotal\n")
    expect run_command("print bad") == refused("bad:3: a subtotal needs an open group")
    expect run_command("compare small --order slip,bill --order x")
      == refused("--order: there's no report named \"x\"")
    expect run_command("mend bad") == refused("bad:3: a subtotal needs an open group")
    expect run_command("print gone") == refused("gone: no such file or folder")
    expect run_command("print small --order bill,x")
      == refused("--order: there's no report named \"x\"")
    expect run_command("print small --order bill,bill") == refused("--order: bill is named twice")
  })
}

test "the largest amounts are carried exactly, and add up across reports" with scenarios {
  with_tool(() => {
    rows = "row -92233720368547758.06\nrow 0\nrow 0\nsubtotal\n"
    write_file("large", "report a\npage-length 6\ngroup G\n{rows}end\nreport b\nrow -0.01\ntotal")
    printed = run_command("print large")
    expect printed.exit_code == 0
    for label in ["Carried forward", "Brought forward"] {
      expect printed.stdout.contains("{label.pad_end(32)} -92,233,720,368,547,758.06\n")
    }

    compared = run_command("compare large")
    expect compared.exit_code == 1
    expect compared.stdout.contains("here  |{"Total".pad_end(32)} -92,233,720,368,547,758.07\n")
  })
}

test "a C call that doesn't answer stops the command with exit code 4" with scenarios {
  with_tool(() => {
    unanswered = CommandResult { exit_code: 4, stderr: "reports: the C code didn't answer\n" }
    Columns.format.answer_next(:malformed)
    expect run_command("print small") == unanswered
    OldWriter.run.answer_next(:malformed)
    expect run_command("print small --old") == unanswered
    OldWriter.replay.answer_next(:malformed)
    expect run_command("compare small") == unanswered
    OldWriter.run.answer_next(:malformed)
    expect run_command("mend small") == unanswered
    OldWriter.run.answer_next(:malformed)
    expect run_command("mend small --edited") == unanswered
    OldWriter.replay_each.answer_next(:malformed)
    expect run_command("mend small") == unanswered
  })
}

const batch_with_resets = "report a\nlabel-width 8\nrow 1 x\nend\n"
  + "reset rw_running_sum\nreset rw_label_width\nreset rw_label_width\n"
  + "report b\nrow 2 y\ntotal\nend\nreport blank\neject\n"

test "with resets, both writers print each report as if it were by itself" with scenarios {
  with_tool(() => {
    write_file("b.batch", batch_with_resets)
    expected = """
      a                Page 1
      -----------------------
      x                  1.00
      \x0cb                                        Page 1
      -----------------------------------------------
      y                                          2.00
      Total                                      2.00
      \x0c
      """
    expect run_command("print b.batch") == CommandResult { stdout: expected }
    expect run_command("print b.batch --old") == CommandResult { stdout: expected }
  })
}

test "compare doesn't blame rows that a reset has cleared" with scenarios {
  with_tool(() => {
    write_file(
      "b.batch",
      "report a\nrow 5 x\nend\nreport b\nrow 7 y\nend\nreset rw_running_sum\n"
        + "report c\nrow 2 z\nend\nreport d\nrow 1 w\ntotal\nend\n",
    )
    expected = """
      In the order a,b,c,d
        old writer: d, page 1
          page 1, line 4, alone |Total                                      1.00
          page 1, line 4, here  |Total                                      3.00
          rw_running_sum = 2.00
            left by c: rw_row at line 9

      d is spoiled by c, through rw_running_sum
      Pages changed in 1 order: 1 in the old writer, 0 in the replacement\n
      """
    expect run_command("compare b.batch --order a,b,c,d")
      == CommandResult { exit_code: 1, stdout: expected }
  })
}

const month_end = """
  # Each report is right by itself. The statement comes out wrong after rent or refunds.

  # This one tidies up after itself.
  report payroll Payroll
  group Office
  row 2400.00 A. Okafor
  row 2150.00 M. Lindqvist
  subtotal
  total
  end

  # This one leaves its short page length behind.
  report rent Rent roll
  page-length 12
  row 950.00 Flat 1
  row 875.00 Flat 2
  total
  end

  # This one prints no total, so its sum is never cleared.
  report refunds Refunds issued
  row -40.00 Damaged parcel
  row -12.50 Late delivery
  end

  report statement Monthly statement
  row 5200.00 Opening balance
  group Receipts
  row 1825.00 Rents
  row 3310.40 Sales
  row 18.22 Interest
  subtotal
  group Payments
  row -4550.00 Payroll
  row -52.50 Refunds
  row -310.75 Utilities
  subtotal
  total
  end\n
  """

test "mend lists the report that spoils the most first" with scenarios {
  with_tool(() => {
    write_file("b.batch", month_end)
    expected = """
      refunds spoils payroll, rent, statement
        after line 24: add reset rw_running_sum
      rent spoils statement
        after line 18: add reset rw_page_length
      Reports to mend: 2 of 4\n
      """
    expect run_command("mend b.batch") == CommandResult { exit_code: 1, stdout: expected }
  })
}

const untidy_batch = """
  report wide
  negatives brackets
  row 1 x
  total
  end
  report even
  page-length 60
  row 5 in
  row -5 out
  end
  report stock
  group Tools
  row 3 Saw
  # no end here
  reset rw_running_sum

  report fees
  page-length 40
  row 2 Bank
  total
  eject\n
  """

test "mend gives each kind of edit, by the batch's own line numbers" with scenarios {
  with_tool(() => {
    write_file("b.batch", untidy_batch)
    expected = """
      stock spoils wide, even, fees
        after line 13: add end
        after line 15: add reset rw_heading
        after line 15: add reset rw_group_sum
      fees spoils wide, even, stock
        line 21: change eject to end
        after line 21: add reset rw_page_length
      wide spoils even
        after line 5: add reset rw_negatives
      Reports to mend: 3 of 4\n
      """
    expect run_command("mend b.batch") == CommandResult { exit_code: 1, stdout: expected }
  })
}

test "mend exits with 0 if no report needs mending" with scenarios {
  with_tool(() => {
    write_file("b.batch", batch_with_resets)
    expect run_command("mend b.batch") == CommandResult { stdout: "Reports to mend: 0 of 3\n" }
  })
}

test "mend --edited prints the whole batch with its edits, and leaves the file alone"
    with scenarios {
  with_tool(() => {
    write_file("b.batch", untidy_batch)
    expected = """
      report wide
      negatives brackets
      row 1 x
      total
      end
      reset rw_negatives
      report even
      page-length 60
      row 5 in
      row -5 out
      end
      report stock
      group Tools
      row 3 Saw
      end
      # no end here
      reset rw_running_sum
      reset rw_heading
      reset rw_group_sum

      report fees
      page-length 40
      row 2 Bank
      total
      end
      reset rw_page_length\n
      """
    expect run_command("mend b.batch --edited") == CommandResult { stdout: expected }
    expect read_file("b.batch") == untidy_batch
  })
}

test "mend --edited keeps spacing, spellings, line endings and a byte order mark" with scenarios {
  mark = each("", "\u{feff}")
  with_tool(() => {
    above = "{mark}# eject\r\nreport a\r\n  label-width   20\r\n  row +1.0 x\n"
    write_file("b.batch", "{above}  eject \r\n\r\nreport b\r\nrow 2 y")
    expected = "{above}  end \r\nreset rw_label_width\r\nreset rw_running_sum\r\n\r\n"
      + "report b\r\nrow 2 y\r\nend\r\nreset rw_running_sum\r\n"
    expect run_command("mend b.batch --edited") == CommandResult { stdout: expected }
  })
}

test "mend --edited refuses a call under a reset" with scenarios {
  with_tool(() => {
    write_file("b.batch", "report a\nrow 1 x\nreset rw_running_sum\nend\n")
    expect run_command("mend b.batch --edited")
      == refused("b.batch:4: only another reset may follow a reset in its report")
  })
}

const departments = """
  report pay Payroll
  label-width 16
  amount-width 9
  group Office
  row 2400 Clerk
  row 2150 Typist
  subtotal
  new-page
  group Works
  row 1800.50 Fitter
  subtotal
  total
  end\n
  """

const departments_printed = """
  Payroll             Page 1
  --------------------------
  Office
    Clerk           2,400.00
    Typist          2,150.00
    Subtotal        4,550.00
  Carried forward   4,550.00
  \x0cPayroll             Page 2
  --------------------------
  Brought forward   4,550.00
  Works
    Fitter          1,800.50
    Subtotal        1,800.50
  Total             6,350.50
  \x0c
  """

test "the old writer carries nothing forward at a new-page" with scenarios {
  with_tool(() => {
    write_file("b.batch", departments)
    expected = departments_printed.replace("Carried forward   4,550.00\n", "")
    expect run_command("print b.batch --old") == CommandResult { stdout: expected }
  })
}

test "mend adds an end after a new-page" with scenarios {
  with_tool(() => {
    write_file(
      "b.batch",
      "report a\nrow 1 x\nnew-page\nreport b\nrow 2 y\nnew-page\ntotal\neject\n",
    )
    expected = """
      a spoils b
        after line 3: add end
        after line 3: add reset rw_running_sum
      b spoils a
        line 8: change eject to end
      Reports to mend: 2 of 2\n
      """
    expect run_command("mend b.batch") == CommandResult { exit_code: 1, stdout: expected }
  })
}

test "a new-page under the total is refused" with scenarios {
  with_tool(() => {
    write_file("b.batch", "report a\nrow 1 x\ntotal\nnew-page\nend\n")
    order = "a report has its settings, then groups and rows, then one total, then eject or end"
    expect run_command("print b.batch") == refused("b.batch:4: {order}")
  })
}

test "new-page gives each department its own sheet" with scenarios {
  with_tool(() => {
    write_file("b.batch", departments)
    expect run_command("print b.batch") == CommandResult { stdout: departments_printed }
  })
}

test "a group runs over a new-page as it does over any other break" with scenarios {
  with_tool(() => {
    write_file(
      "b.batch",
      "report a\nlabel-width 16\namount-width 9\n"
        + "group Sales\nrow 10 North\nnew-page\n"
        + "row -2.50 South\nnew-page\nsubtotal\nnew-page\ntotal\nend\n",
    )
    expected = """
      a                   Page 1
      --------------------------
      Sales
        North              10.00
      Carried forward      10.00
      \x0ca                   Page 2
      --------------------------
      Brought forward      10.00
      Sales (continued)
        South              -2.50
      Carried forward       7.50
      \x0ca                   Page 3
      --------------------------
      Brought forward       7.50
      Sales (continued)
        Subtotal            7.50
      Carried forward       7.50
      \x0ca                   Page 4
      --------------------------
      Brought forward       7.50
      Total                 7.50
      \x0c
      """
    expect run_command("print b.batch") == CommandResult { stdout: expected }
  })
}

test "new-page never makes an empty page" with scenarios {
  with_tool(() => {
    write_file(
      "b.batch",
      "report a\nlabel-width 16\namount-width 9\n"
        + "new-page\nrow 1 x\nnew-page\n# again\nnew-page\nrow 2 y\nnew-page\nend\n"
        + "report blank\nnew-page\nend\n",
    )
    expected = """
      a                   Page 1
      --------------------------
      x                     1.00
      Carried forward       1.00
      \x0ca                   Page 2
      --------------------------
      Brought forward       1.00
      y                     2.00
      \x0c
      """
    expect run_command("print b.batch") == CommandResult { stdout: expected }
  })
}

test "a new-page where the page was full makes one break, and full pages still break"
    with scenarios {
  with_tool(() => {
    write_file(
      "b.batch",
      "report a\npage-length 6\nlabel-width 16\namount-width 9\n"
        + "row 1 p\nrow 2 q\nrow 3 r\nnew-page\nrow 4 s\nnew-page\n"
        + "row 5 t\nrow 6 u\nrow 7 v\ntotal\nend\n",
    )
    expected = """
      a                   Page 1
      --------------------------
      p                     1.00
      q                     2.00
      r                     3.00
      Carried forward       6.00
      \x0ca                   Page 2
      --------------------------
      Brought forward       6.00
      s                     4.00
      Carried forward      10.00
      \x0ca                   Page 3
      --------------------------
      Brought forward      10.00
      t                     5.00
      u                     6.00
      Carried forward      21.00
      \x0ca                   Page 4
      --------------------------
      Brought forward      21.00
      v                     7.00
      Total                28.00
      \x0c
      """
    expect run_command("print b.batch") == CommandResult { stdout: expected }
  })
}

test "compare lists a new-page as a difference between the writers" with scenarios {
  with_tool(() => {
    write_file("b.batch", departments)
    expected = """
      Printed alone, the writers differ
        pay, page 1
          page 1, line 7, old         |(end of page)
          page 1, line 7, replacement |Carried forward   4,550.00

      Pages changed in 1 order: 0 in the old writer, 0 in the replacement\n
      """
    expect run_command("compare b.batch --order pay") == CommandResult { stdout: expected }
  })
}

const bad_amount = "expected an amount with at most two decimal places, such as -12.50"

test "an amount with a third decimal place or an exponent is refused at its line" with scenarios {
  with_tool(() => {
    write_file("b.batch", "report rent\nrow 950.00 Flat 1\nrow 1.000 Flat 2\ntotal\nend\n")
    expect run_command("print b.batch") == refused("b.batch:3: {bad_amount}")
    write_file("b.batch", "report rent\nrow 1e3 Flat 1\nend\n")
    expect run_command("mend b.batch --edited") == refused("b.batch:2: {bad_amount}")
  })
}

test "an amount may have a sign, a bare point or leading zeros, and ends at the first space"
    with scenarios {
  with_tool(() => {
    write_file(
      "b.batch",
      "report a\nlabel-width 16\namount-width 9\n"
        + "row +10 p\nrow 10. q\nrow -.5 r\nrow 007.25 s\nrow 1 250.00 Rent\ntotal\nend\n",
    )
    expected = """
      a                   Page 1
      --------------------------
      p                    10.00
      q                    10.00
      r                    -0.50
      s                     7.25
      250.00 Rent           1.00
      Total                27.75
      \x0c
      """
    expect run_command("print b.batch") == CommandResult { stdout: expected }
  })
}

test "compare names the fewest globals for each page when all nine are left behind" with scenarios {
  with_tool(() => {
    write_file(
      "b.batch",
      "report a\npage-length 8\nlabel-width 12\namount-width 9\nnegatives brackets\n"
        + "row 5 Opening\ngroup G\nrow -3 x\n"
        + "report b\nrow 1 Opening\ngroup H\nrow -2 y\nrow 4 z\nsubtotal\ntotal\nend\n",
    )
    expected = """
      In the order a,b
        old writer: b, page 1
          page 1, line 1, alone |b                                        Page 1
          page 1, line 1, here  |  Opening         1.00
          rw_page_length = 8
            left by a: rw_set_page_length at line 2
          rw_label_width = 12
            left by a: rw_set_label_width at line 3
          rw_amount_width = 9
            left by a: rw_set_amount_width at line 4
          rw_heading = "G"
            left by a: rw_group at line 7
          rw_line = 5
            left by a: rw_row at lines 6, 8; rw_group at line 7
          rw_running_sum = 2.00
            left by a: rw_row at lines 6, 8
        old writer: b, page 2
          page 2, line 1, alone |(no such page)
          page 2, line 1, here  |b               Page 2
          rw_page_length = 8
            left by a: rw_set_page_length at line 2
          rw_label_width = 12
            left by a: rw_set_label_width at line 3
          rw_amount_width = 9
            left by a: rw_set_amount_width at line 4
          rw_negatives = brackets
            left by a: rw_set_negatives at line 5
          rw_heading = "G"
            left by a: rw_group at line 7
          rw_line = 5
            left by a: rw_row at lines 6, 8; rw_group at line 7
          rw_page = 1
            left by a: rw_row at line 6
          rw_group_sum = -3.00
            left by a: rw_row at line 8
          rw_running_sum = 2.00
            left by a: rw_row at lines 6, 8
        old writer: b, page 3
          page 3, line 1, alone |(no such page)
          page 3, line 1, here  |b               Page 3
          rw_page_length = 8
            left by a: rw_set_page_length at line 2
          rw_label_width = 12
            left by a: rw_set_label_width at line 3
          rw_amount_width = 9
            left by a: rw_set_amount_width at line 4
          rw_line = 5
            left by a: rw_row at lines 6, 8; rw_group at line 7
          rw_page = 1
            left by a: rw_row at line 6
          rw_running_sum = 2.00
            left by a: rw_row at lines 6, 8

      b is spoiled by a, through rw_page_length, rw_label_width, rw_amount_width, rw_negatives, rw_heading, rw_line, rw_page, rw_group_sum, rw_running_sum
      Pages changed in 1 order: 3 in the old writer, 0 in the replacement\n
      """
    expect run_command("compare b.batch --order a,b")
      == CommandResult { exit_code: 1, stdout: expected }
  })
}

test "mend tells apart reports whose leftovers are alike, and none spoils itself" with scenarios {
  with_tool(() => {
    write_file(
      "b.batch",
      "report s1\nlabel-width 24\nrow 1 Pay\ntotal\nend\n"
        + "report s2\nlabel-width 32\nrow 1 Pay\ntotal\nend\nreset rw_label_width\n"
        + "report p1\npage-length 7\nrow 1 Pay\ntotal\nend\n"
        + "report p2\npage-length 8\nrow 1 Pay\ntotal\nend\n"
        + "report w1\namount-width 9\nrow 1 Pay\ntotal\nend\n"
        + "report w2\namount-width 9\nrow 1 Pay\ntotal\nend\n"
        + "report n1\nrow 2 Pay\nend\n"
        + "report n2\nrow 2 Pay\ntotal\nend\n"
        + "report ledger\nrow 1 a\nrow 1 b\nrow 1 c\nrow 1 d\ntotal\nend\n",
    )
    expected = """
      n1 spoils s1, s2, p1, p2, w1, w2, n2, ledger
        after line 34: add reset rw_running_sum
      s1 spoils p1, p2, w1, w2, n1, n2, ledger
        after line 5: add reset rw_label_width
      w1 spoils s1, s2, p1, p2, n1, n2, ledger
        after line 26: add reset rw_amount_width
      w2 spoils s1, s2, p1, p2, n1, n2, ledger
        after line 31: add reset rw_amount_width
      p1 spoils ledger
        after line 16: add reset rw_page_length
      p2 spoils no other report
        after line 21: add reset rw_page_length
      Reports to mend: 6 of 9\n
      """
    expect run_command("mend b.batch") == CommandResult { exit_code: 1, stdout: expected }
  })
}

test "print refuses a second --order, even one that's the same" with scenarios {
  options = "{each("", "--old ")}--order rent --order {each("payroll", "rent")}"
  with_tool(() => {
    write_file("b.batch", "report rent\nrow 1 x\ntotal\nend\nreport payroll\nrow 2 y\ntotal\nend\n")
    printed = run_command("print b.batch {options}")
    expect printed.exit_code == 2 and printed.stdout == ""
    expect printed.stderr.contains("--order") and printed.stderr.contains("with commas")
  })
}

test "a flag may be repeated, and so may an order that's given to compare" with scenarios {
  with_tool(() => {
    expect run_command("print small --old --old") == run_command("print small --old")
    expect run_command("mend small --edited --edited") == run_command("mend small --edited")
    expect run_command("compare small --order bill --order bill") == CommandResult {
      stdout: "Pages changed in 2 orders: 0 in the old writer, 0 in the replacement\n",
    }
  })
}

test "a batch that the shell has emptied is refused" with scenarios {
  with_tool(() => {
    write_file("b.batch", "")
    expect run_command("mend b.batch --edited") == refused("b.batch: the batch has no reports")
  })
}

type SkippedLine = empty | spaces | comment | commented_report

test "every command refuses a batch of blank lines and comments, but not one with an empty report" (
  lines: List<SkippedLine>,
  has_byte_order_mark: Bool,
) with scenarios {
  var text = if has_byte_order_mark { "\u{feff}" } else { "" }
  for line in lines {
    text.add(match line {
      :empty => "\n"
      :spaces => " \t\r\n"
      :comment => "# Month end\n"
      :commented_report => "  #report a\n"
    })
  }

  with_tool(() => {
    write_file("none", text)
    write_file("one", "{text}report a")
    for command in ["print", "print --old", "print --order a", "compare", "mend", "mend --edited"] {
      expect run_command("{command} none") == refused("none: the batch has no reports")
      expect run_command("{command} one").exit_code == 0
    }
  })
}

test "a batch with no reports and some other mistake is refused for that mistake" with scenarios {
  with_tool(() => {
    write_file("b.batch", "# Rent\nrow 1 x\n")
    expect run_command("print b.batch") == refused("b.batch:2: expected `report NAME TITLE` first")
  })
}

test "the message for an unknown word lists new-page" with scenarios {
  with_tool(() => {
    write_file("b.batch", "report a\nrow 1 x\nnewpage\nrow 2 y\nend\n")
    words = "report, a setting, group, row, subtotal, new-page, total, eject, end or reset"
    expect run_command("print b.batch") == refused("b.batch:3: expected {words}")
  })
}
