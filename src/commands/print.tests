// What `print` prints, with each writer.
import server/scenarios { CommandResult, run_command, write_file }
import ./fixtures { batch_with_resets, departments, with_tool }

test "the old writer prints the reports in the order that's asked for" with scenarios {
  with_tool(() => {
    expect run_command("print small --old").stdout.contains("(1.00)")
    expect run_command("print small --old --order bill,slip").stdout.contains("-1.00")
  })
}

test "the replacement prints a report as if it were by itself" with scenarios {
  with_tool(() => {
    alone = run_command("print small --old --order bill")
    expect alone.stdout.contains("-1.00")
    expect run_command("print small") == alone
    expect run_command("print small --order bill,slip") == alone
  })
}

test "the old writer passes a report's style, group, sum and page number on" with scenarios {
  with_tool(() => {
    write_file(
      "b.batch",
      "report bill\nrow -1 Fee\ntotal\nend\n"
        + "report slip\nlabel-width 16\namount-width 9\nnegatives brackets\n"
        + "group Pay\nrow 5 Clerk\neject\n",
    )
    expected = """
      slip                Page 1
      --------------------------
      Pay
        Clerk               5.00
      \x0cbill                Page 2
      --------------------------
      Brought forward       5.00
      Pay (continued)
        Fee                (1.00)
      Total                 4.00
      \x0c
      """
    expect run_command("print b.batch --old --order slip,bill")
      == CommandResult { stdout: expected }
  })
}

test "with resets, both writers print each report as if it were by itself" with scenarios {
  with_tool(() => {
    write_file("b.batch", batch_with_resets)
    expected = """
      a                Page 1
      -----------------------
      x                  1.00
      \x0cb                                        Page 1
      -----------------------------------------------
      y                                          2.00
      Total                                      2.00
      \x0c
      """
    expect run_command("print b.batch") == CommandResult { stdout: expected }
    expect run_command("print b.batch --old") == CommandResult { stdout: expected }
  })
}

test "an amount may have a sign, a bare point or leading zeros, and ends at the first space"
    with scenarios {
  with_tool(() => {
    write_file(
      "b.batch",
      "report a\nlabel-width 16\namount-width 9\n"
        + "row +10 p\nrow 10. q\nrow -.5 r\nrow 007.25 s\nrow 1 250.00 Rent\ntotal\nend\n",
    )
    expected = """
      a                   Page 1
      --------------------------
      p                    10.00
      q                    10.00
      r                    -0.50
      s                     7.25
      250.00 Rent           1.00
      Total                27.75
      \x0c
      """
    expect run_command("print b.batch") == CommandResult { stdout: expected }
  })
}

test "the replacement breaks full pages, and keeps wide labels and empty groups" with scenarios {
  with_tool(() => {
    write_file(
      "b.batch",
      "report s Statement\npage-length 7\nlabel-width 16\namount-width 9\nnegatives brackets\n"
        + "row 1200 Opening\nrow -50 Fee\nrow 3 A label that is too wide\n"
        + "group Refunds\nrow -1300.5 Parcel\nsubtotal\ngroup Other\ntotal\n",
    )
    expected = """
      Statement           Page 1
      --------------------------
      Opening           1,200.00
      Fee                 (50.00)
      A label that is too wide      3.00
      Carried forward   1,153.00
      \x0cStatement           Page 2
      --------------------------
      Brought forward   1,153.00
      Refunds
        Parcel         (1,300.50)
        Subtotal       (1,300.50)
      Carried forward    (147.50)
      \x0cStatement           Page 3
      --------------------------
      Brought forward    (147.50)
      Other
        (no entries)
      Total              (147.50)
      \x0c
      """
    expect run_command("print b.batch") == CommandResult { stdout: expected }
  })
}

const departments_printed = """
  Payroll             Page 1
  --------------------------
  Office
    Clerk           2,400.00
    Typist          2,150.00
    Subtotal        4,550.00
  Carried forward   4,550.00
  \x0cPayroll             Page 2
  --------------------------
  Brought forward   4,550.00
  Works
    Fitter          1,800.50
    Subtotal        1,800.50
  Total             6,350.50
  \x0c
  """

test "new-page gives each department its own sheet" with scenarios {
  with_tool(() => {
    write_file("b.batch", departments)
    expect run_command("print b.batch") == CommandResult { stdout: departments_printed }
  })
}

test "the old writer carries nothing forward at a new-page" with scenarios {
  with_tool(() => {
    write_file("b.batch", departments)
    expected = departments_printed.replace("Carried forward   4,550.00\n", "")
    expect run_command("print b.batch --old") == CommandResult { stdout: expected }
  })
}

test "a group runs over a new-page as it does over any other break" with scenarios {
  with_tool(() => {
    write_file(
      "b.batch",
      "report a\nlabel-width 16\namount-width 9\n"
        + "group Sales\nrow 10 North\nnew-page\n"
        + "row -2.50 South\nnew-page\nsubtotal\nnew-page\ntotal\nend\n",
    )
    expected = """
      a                   Page 1
      --------------------------
      Sales
        North              10.00
      Carried forward      10.00
      \x0ca                   Page 2
      --------------------------
      Brought forward      10.00
      Sales (continued)
        South              -2.50
      Carried forward       7.50
      \x0ca                   Page 3
      --------------------------
      Brought forward       7.50
      Sales (continued)
        Subtotal            7.50
      Carried forward       7.50
      \x0ca                   Page 4
      --------------------------
      Brought forward       7.50
      Total                 7.50
      \x0c
      """
    expect run_command("print b.batch") == CommandResult { stdout: expected }
  })
}

test "new-page never makes an empty page" with scenarios {
  with_tool(() => {
    write_file(
      "b.batch",
      "report a\nlabel-width 16\namount-width 9\n"
        + "new-page\nrow 1 x\nnew-page\n# again\nnew-page\nrow 2 y\nnew-page\nend\n"
        + "report blank\nnew-page\nend\n",
    )
    expected = """
      a                   Page 1
      --------------------------
      x                     1.00
      Carried forward       1.00
      \x0ca                   Page 2
      --------------------------
      Brought forward       1.00
      y                     2.00
      \x0c
      """
    expect run_command("print b.batch") == CommandResult { stdout: expected }
  })
}

test "a new-page where the page was full makes one break, and full pages still break"
    with scenarios {
  with_tool(() => {
    write_file(
      "b.batch",
      "report a\npage-length 6\nlabel-width 16\namount-width 9\n"
        + "row 1 p\nrow 2 q\nrow 3 r\nnew-page\nrow 4 s\nnew-page\n"
        + "row 5 t\nrow 6 u\nrow 7 v\ntotal\nend\n",
    )
    expected = """
      a                   Page 1
      --------------------------
      p                     1.00
      q                     2.00
      r                     3.00
      Carried forward       6.00
      \x0ca                   Page 2
      --------------------------
      Brought forward       6.00
      s                     4.00
      Carried forward      10.00
      \x0ca                   Page 3
      --------------------------
      Brought forward      10.00
      t                     5.00
      u                     6.00
      Carried forward      21.00
      \x0ca                   Page 4
      --------------------------
      Brought forward      21.00
      v                     7.00
      Total                28.00
      \x0c
      """
    expect run_command("print b.batch") == CommandResult { stdout: expected }
  })
}
