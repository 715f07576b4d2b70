import ./samples

// Describes the edits for one report, whose lines end with `;`.
fn described(lines: Str) -> Text {
  [report] = samples.parse(lines) else panic("there's one report")
  alone = old_writer.run_alone(report)
  edits = for_report(report, alone.left.differing_globals(alone.found))
  edits.map(each => each.description()).join("; ")
}

test "a report that leaves nothing behind needs no edit" {
  body = each(
    "",
    "eject",
    "new-page",
    "group G; row 1; subtotal; total; end",
    "page-length 60; negatives brackets; negatives minus",
    "row 5; row -5; end",
    "label-width 8; row 1; end; reset rw_running_sum; reset rw_label_width",
  )
  expect described("report a; {body}") == ""
}

test "an eject is changed to end, and otherwise end goes after the last call that isn't a reset" {
  expect described("report a; total; eject; reset rw_heading") == "line 3: change eject to end"
  expect described("report a; total; ; # eject") == "after line 2: add end"
  expect described("report a; total; # note; reset rw_heading; reset rw_negatives")
    == "after line 2: add end"
}

test "an end goes after a new-page, and never in its place" {
  expect described("report a; row 0; new-page; reset rw_heading") == "after line 3: add end"
  expect described("report a; row 0; new-page; eject") == "line 4: change eject to end"
}

test "a report with no call to follow gets its edits under its own line" {
  [empty, only_resets] =
    samples.parse("#; report a; report b; reset rw_negatives") else panic("there are two reports")
  expect for_report(empty, [:heading, :line])
    == [edit_at(2, :add_end), edit_at(2, :add_reset(:heading))]
  expect for_report(only_resets, [:heading, :line])
    == [edit_at(3, :add_end), edit_at(4, :add_reset(:heading))]
}

test "resets go after the last call, in one order whatever order the calls had" {
  settings = "negatives brackets; amount-width 8; label-width 7; page-length 9"
  expect described("report a; {settings}; group G; row 1; # note")
    == "after line 7: add end; after line 7: add reset rw_page_length; "
      + "after line 7: add reset rw_label_width; after line 7: add reset rw_amount_width; "
      + "after line 7: add reset rw_negatives; after line 7: add reset rw_heading; "
      + "after line 7: add reset rw_group_sum; after line 7: add reset rw_running_sum"
  expect described("report a; group G; row 1; eject; ; reset rw_group_sum; reset rw_heading")
    == "line 4: change eject to end; after line 7: add reset rw_running_sum"
}

fn edit_at(line_number: Size, change: Change) -> Edit { Edit { line_number, change } }

test "with no edits, any text comes back as it was" (text: Text) { expect apply(text, []) == text }

test "an added line ends as the first line does, or with LF if that has no ending" {
  add_end = [edit_at(2, :add_end)]
  expect apply("a\r\nb\nc\n", add_end) == "a\r\nb\nend\r\nc\n"
  expect apply("a\nb\r\nc\r\n", add_end) == "a\nb\r\nend\nc\r\n"
  expect apply("\u{feff}\r\n  b\n", add_end) == "\u{feff}\r\n  b\nend\r\n"
  expect apply("a", [edit_at(1, :add_end)]) == "a\nend\n"
  expect apply("a\r", [edit_at(1, :add_end)]) == "a\r\nend\n"
}

test "a last line with no ending gets one only if a line is added after it" {
  change = edit_at(2, :eject_to_end)
  expect apply("a\r\n\teject ", [change]) == "a\r\n\tend "
  expect apply("a\r\neject", [change, edit_at(2, :add_reset(:heading))])
    == "a\r\nend\r\nreset rw_heading\r\n"
  expect apply("a\n# b", [edit_at(1, :add_end)]) == "a\nend\n# b"
}
