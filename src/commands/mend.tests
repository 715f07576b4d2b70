// What `mend` lists, and the batch that `mend --edited` prints.
import server/scenarios { CommandResult, read_file, run_command, write_file }
import ./fixtures { batch_with_resets, with_tool }

const month_end: [u8] = embed "../../examples/month-end.batch"

test "mend exits with 0 if no report needs mending" with scenarios {
  with_tool(() => {
    write_file("b.batch", batch_with_resets)
    expect run_command("mend b.batch") == CommandResult { stdout: "Reports to mend: 0 of 3\n" }
  })
}

test "mend lists the report that spoils the most first" with scenarios {
  with_tool(() => {
    write_file("b.batch", month_end)
    expected = """
      refunds spoils payroll, rent, statement
        after line 24: add reset rw_running_sum
      rent spoils statement
        after line 18: add reset rw_page_length
      Reports to mend: 2 of 4\n
      """
    expect run_command("mend b.batch") == CommandResult { exit_code: 1, stdout: expected }
  })
}

test "mend tells apart reports whose leftovers are alike, and none spoils itself" with scenarios {
  with_tool(() => {
    write_file(
      "b.batch",
      "report s1\nlabel-width 24\nrow 1 Pay\ntotal\nend\n"
        + "report s2\nlabel-width 32\nrow 1 Pay\ntotal\nend\nreset rw_label_width\n"
        + "report p1\npage-length 7\nrow 1 Pay\ntotal\nend\n"
        + "report p2\npage-length 8\nrow 1 Pay\ntotal\nend\n"
        + "report w1\namount-width 9\nrow 1 Pay\ntotal\nend\n"
        + "report w2\namount-width 9\nrow 1 Pay\ntotal\nend\n"
        + "report n1\nrow 2 Pay\nend\n"
        + "report n2\nrow 2 Pay\ntotal\nend\n"
        + "report ledger\nrow 1 a\nrow 1 b\nrow 1 c\nrow 1 d\ntotal\nend\n",
    )
    expected = """
      n1 spoils s1, s2, p1, p2, w1, w2, n2, ledger
        after line 34: add reset rw_running_sum
      s1 spoils p1, p2, w1, w2, n1, n2, ledger
        after line 5: add reset rw_label_width
      w1 spoils s1, s2, p1, p2, n1, n2, ledger
        after line 26: add reset rw_amount_width
      w2 spoils s1, s2, p1, p2, n1, n2, ledger
        after line 31: add reset rw_amount_width
      p1 spoils ledger
        after line 16: add reset rw_page_length
      p2 spoils no other report
        after line 21: add reset rw_page_length
      Reports to mend: 6 of 9\n
      """
    expect run_command("mend b.batch") == CommandResult { exit_code: 1, stdout: expected }
  })
}

test "mend lists reports that leave the same sum, beside one that leaves the largest"
    with scenarios {
  with_tool(() => {
    write_file(
      "b.batch",
      "report a\nrow 1 x\nnew-page\nrow 1 y\nend\n"
        + "report b\nrow 0.50 x\nnew-page\nrow 1.50 y\nend\n"
        + "report big\nrow 92233720368547754.07 z\nend\n"
        + "report c\ntotal\nend\n",
    )
    expected = """
      big spoils a, b, c
        after line 13: add reset rw_running_sum
      a spoils b, c
        after line 5: add reset rw_running_sum
      b spoils a, c
        after line 10: add reset rw_running_sum
      Reports to mend: 3 of 4\n
      """
    expect run_command("mend b.batch") == CommandResult { exit_code: 1, stdout: expected }
  })
}

const untidy_batch = """
  report wide
  negatives brackets
  row 1 x
  total
  end
  report even
  page-length 60
  row 5 in
  row -5 out
  end
  report stock
  group Tools
  row 3 Saw
  # no end here
  reset rw_running_sum

  report fees
  page-length 40
  row 2 Bank
  total
  eject\n
  """

test "mend gives each kind of edit, by the batch's own line numbers" with scenarios {
  with_tool(() => {
    write_file("b.batch", untidy_batch)
    expected = """
      stock spoils wide, even, fees
        after line 13: add end
        after line 15: add reset rw_heading
        after line 15: add reset rw_group_sum
      fees spoils wide, even, stock
        line 21: change eject to end
        after line 21: add reset rw_page_length
      wide spoils even
        after line 5: add reset rw_negatives
      Reports to mend: 3 of 4\n
      """
    expect run_command("mend b.batch") == CommandResult { exit_code: 1, stdout: expected }
  })
}

test "mend adds an end after a new-page" with scenarios {
  with_tool(() => {
    write_file(
      "b.batch",
      "report a\nrow 1 x\nnew-page\nreport b\nrow 2 y\nnew-page\ntotal\neject\n",
    )
    expected = """
      a spoils b
        after line 3: add end
        after line 3: add reset rw_running_sum
      b spoils a
        line 8: change eject to end
      Reports to mend: 2 of 2\n
      """
    expect run_command("mend b.batch") == CommandResult { exit_code: 1, stdout: expected }
  })
}

test "mend --edited prints the whole batch with its edits, and leaves the file alone"
    with scenarios {
  with_tool(() => {
    write_file("b.batch", untidy_batch)
    expected = """
      report wide
      negatives brackets
      row 1 x
      total
      end
      reset rw_negatives
      report even
      page-length 60
      row 5 in
      row -5 out
      end
      report stock
      group Tools
      row 3 Saw
      end
      # no end here
      reset rw_running_sum
      reset rw_heading
      reset rw_group_sum

      report fees
      page-length 40
      row 2 Bank
      total
      end
      reset rw_page_length\n
      """
    expect run_command("mend b.batch --edited") == CommandResult { stdout: expected }
    expect read_file("b.batch") == untidy_batch
  })
}

test "mend --edited keeps spacing, spellings, line endings and a byte order mark" with scenarios {
  mark = each("", "\u{feff}")
  with_tool(() => {
    above = "{mark}# eject\r\nreport a\r\n  label-width   20\r\n  row +1.0 x\n"
    write_file("b.batch", "{above}  eject \r\n\r\nreport b\r\nrow 2 y")
    expected = "{above}  end \r\nreset rw_label_width\r\nreset rw_running_sum\r\n\r\n"
      + "report b\r\nrow 2 y\r\nend\r\nreset rw_running_sum\r\n"
    expect run_command("mend b.batch --edited") == CommandResult { stdout: expected }
  })
}
