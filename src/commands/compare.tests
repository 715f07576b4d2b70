// What `compare` finds, and how it words that.
import server/scenarios { CommandResult, run_command, write_file }
import ./fixtures { departments, with_tool }

test "compare exits with 0 only if no order changes a page" with scenarios {
  with_tool(() => {
    expect run_command("compare small").exit_code == 1
    expect run_command("compare small --order bill,slip") == CommandResult {
      stdout: "Pages changed in 1 order: 0 in the old writer, 0 in the replacement\n",
    }
  })
}

test "compare names the earlier calls behind each changed page" with scenarios {
  with_tool(() => {
    write_file(
      "four",
      """
        report slip
        negatives brackets
        report tidy
        total
        end
        report list
        row 2
        row 3
        end
        report bill
        page-length 6
        label-width 15
        amount-width 6
        row 1
        row 1
        row 1
        row -1
        """,
    )
    expected = """
      In the order slip,tidy,list,bill
        old writer: bill, page 1
          page 1, line 6, alone |Carried forward   3.00
          page 1, line 6, here  |Carried forward   8.00
          rw_running_sum = 5.00
            left by list: rw_row at lines 7-8
        old writer: bill, page 2
          page 2, line 3, alone |Brought forward   3.00
          page 2, line 3, here  |Brought forward   8.00
          rw_negatives = brackets
            left by slip: rw_set_negatives at line 2
          rw_running_sum = 5.00
            left by list: rw_row at lines 7-8

      bill is spoiled by list, through rw_running_sum
      bill is spoiled by slip, through rw_negatives
      Pages changed in 2 orders: 2 in the old writer, 0 in the replacement\n
      """
    expect run_command("compare four --order slip,tidy,list,bill --order tidy,bill")
      == CommandResult { exit_code: 1, stdout: expected }
  })
}

test "compare blames an open group along with the rows that it let into a subtotal" with scenarios {
  with_tool(() => {
    write_file(
      "b.batch",
      "report open\ngroup G\nend\nreport tidy\nrow 5 x\ntotal\nend\n"
        + "report bill\ngroup H\nsubtotal\nend\n",
    )
    expected = """
      Printed alone, the writers differ
        open, page 1
          page 1, line 4, old         |(end of page)
          page 1, line 4, replacement |  (no entries)

      In the order open,tidy
        old writer: tidy, page 1
          page 1, line 3, alone |x                                          5.00
          page 1, line 3, here  |G (continued)
          rw_heading = "G"
            left by open: rw_group at line 2

      In the order open,tidy,bill
        old writer: tidy, page 1
          page 1, line 3, alone |x                                          5.00
          page 1, line 3, here  |G (continued)
          rw_heading = "G"
            left by open: rw_group at line 2
        old writer: bill, page 1
          page 1, line 4, alone |  Subtotal                                 0.00
          page 1, line 4, here  |  Subtotal                                 5.00
          rw_group_sum = 5.00
            left by open: rw_group at line 2
            left by tidy: rw_row at line 5

      bill is spoiled by open, through rw_group_sum
      bill is spoiled by tidy, through rw_group_sum
      tidy is spoiled by open, through rw_heading
      Pages changed in 8 orders: 3 in the old writer, 0 in the replacement\n
      """
    expect run_command("compare b.batch") == CommandResult { exit_code: 1, stdout: expected }
  })
}

test "compare doesn't blame widths or amounts that cancel out" with scenarios {
  with_tool(() => {
    write_file(
      "b.batch",
      "report a\npage-length 6\nlabel-width 31\namount-width 15\n"
        + "group G\nrow 1 x\nend\nreset rw_heading\n"
        + "report even\npage-length 9\nrow 4 in\nrow -4 out\nend\n"
        + "report b\npage-length 60\nrow 2 p\nrow 2 q\nrow 2 r\ntotal\nend\n",
    )
    expected = """
      In the order a,even,b
        old writer: b, page 1
          page 1, line 6, alone |Total                                      6.00
          page 1, line 6, here  |Total                                      7.00
          rw_running_sum = 1.00
            left by a: rw_row at line 6

      b is spoiled by a, through rw_running_sum
      Pages changed in 1 order: 1 in the old writer, 0 in the replacement\n
      """
    expect run_command("compare b.batch --order a,even,b")
      == CommandResult { exit_code: 1, stdout: expected }
  })
}

test "compare doesn't blame rows that a reset has cleared" with scenarios {
  with_tool(() => {
    write_file(
      "b.batch",
      "report a\nrow 5 x\nend\nreport b\nrow 7 y\nend\nreset rw_running_sum\n"
        + "report c\nrow 2 z\nend\nreport d\nrow 1 w\ntotal\nend\n",
    )
    expected = """
      In the order a,b,c,d
        old writer: d, page 1
          page 1, line 4, alone |Total                                      1.00
          page 1, line 4, here  |Total                                      3.00
          rw_running_sum = 2.00
            left by c: rw_row at line 9

      d is spoiled by c, through rw_running_sum
      Pages changed in 1 order: 1 in the old writer, 0 in the replacement\n
      """
    expect run_command("compare b.batch --order a,b,c,d")
      == CommandResult { exit_code: 1, stdout: expected }
  })
}

test "compare names the fewest globals for each page when all nine are left behind" with scenarios {
  with_tool(() => {
    write_file(
      "b.batch",
      "report a\npage-length 8\nlabel-width 12\namount-width 9\nnegatives brackets\n"
        + "row 5 Opening\ngroup G\nrow -3 x\n"
        + "report b\nrow 1 Opening\ngroup H\nrow -2 y\nrow 4 z\nsubtotal\ntotal\nend\n",
    )
    expected = """
      In the order a,b
        old writer: b, page 1
          page 1, line 1, alone |b                                        Page 1
          page 1, line 1, here  |  Opening         1.00
          rw_page_length = 8
            left by a: rw_set_page_length at line 2
          rw_label_width = 12
            left by a: rw_set_label_width at line 3
          rw_amount_width = 9
            left by a: rw_set_amount_width at line 4
          rw_heading = "G"
            left by a: rw_group at line 7
          rw_line = 5
            left by a: rw_row at lines 6, 8; rw_group at line 7
          rw_running_sum = 2.00
            left by a: rw_row at lines 6, 8
        old writer: b, page 2
          page 2, line 1, alone |(no such page)
          page 2, line 1, here  |b               Page 2
          rw_page_length = 8
            left by a: rw_set_page_length at line 2
          rw_label_width = 12
            left by a: rw_set_label_width at line 3
          rw_amount_width = 9
            left by a: rw_set_amount_width at line 4
          rw_negatives = brackets
            left by a: rw_set_negatives at line 5
          rw_heading = "G"
            left by a: rw_group at line 7
          rw_line = 5
            left by a: rw_row at lines 6, 8; rw_group at line 7
          rw_page = 1
            left by a: rw_row at line 6
          rw_group_sum = -3.00
            left by a: rw_row at line 8
          rw_running_sum = 2.00
            left by a: rw_row at lines 6, 8
        old writer: b, page 3
          page 3, line 1, alone |(no such page)
          page 3, line 1, here  |b               Page 3
          rw_page_length = 8
            left by a: rw_set_page_length at line 2
          rw_label_width = 12
            left by a: rw_set_label_width at line 3
          rw_amount_width = 9
            left by a: rw_set_amount_width at line 4
          rw_line = 5
            left by a: rw_row at lines 6, 8; rw_group at line 7
          rw_page = 1
            left by a: rw_row at line 6
          rw_running_sum = 2.00
            left by a: rw_row at lines 6, 8

      b is spoiled by a, through rw_page_length, rw_label_width, rw_amount_width, rw_negatives, rw_heading, rw_line, rw_page, rw_group_sum, rw_running_sum
      Pages changed in 1 order: 3 in the old writer, 0 in the replacement\n
      """
    expect run_command("compare b.batch --order a,b")
      == CommandResult { exit_code: 1, stdout: expected }
  })
}

test "compare lists a stranded heading even with no order to try" with scenarios {
  with_tool(() => {
    write_file(
      "b.batch",
      "report a\npage-length 6\nrow 1 x\nrow 2 y\ngroup Fees\nrow 3 z\nsubtotal\nend\n",
    )
    expected = """
      Printed alone, the writers differ
        a, pages 1-2
          page 1, line 5, old         |Fees
          page 1, line 5, replacement |Carried forward                            3.00

      Pages changed in 0 orders: 0 in the old writer, 0 in the replacement\n
      """
    expect run_command("compare b.batch") == CommandResult { stdout: expected }
  })
}

test "compare lists a new-page as a difference between the writers" with scenarios {
  with_tool(() => {
    write_file("b.batch", departments)
    expected = """
      Printed alone, the writers differ
        pay, page 1
          page 1, line 7, old         |(end of page)
          page 1, line 7, replacement |Carried forward   4,550.00

      Pages changed in 1 order: 0 in the old writer, 0 in the replacement\n
      """
    expect run_command("compare b.batch --order pay") == CommandResult { stdout: expected }
  })
}

test "the largest amounts are carried exactly, and add up across reports" with scenarios {
  with_tool(() => {
    rows = "row -92233720368547758.06\nrow 0\nrow 0\nsubtotal\n"
    write_file("large", "report a\npage-length 6\ngroup G\n{rows}end\nreport b\nrow -0.01\ntotal")
    printed = run_command("print large")
    expect printed.exit_code == 0
    for label in ["Carried forward", "Brought forward"] {
      expect printed.stdout.contains("{label.pad_end(32)} -92,233,720,368,547,758.06\n")
    }

    compared = run_command("compare large")
    expect compared.exit_code == 1
    expect compared.stdout.contains("here  |{"Total".pad_end(32)} -92,233,720,368,547,758.07\n")
  })
}
