import ./comparison { Comparison }
import ./old_writer { OldWriter }
import ./samples { Sample }

// Lists the mends of a batch whose lines end with `;`.
fn listed(lines: Str) -> Text {
  reports = batch.parse(lines.replace(";", "\n"))
  Mending(reports).list()
}

test "a report that spoils no other still gets its edits" {
  expect listed("report a; page-length 9; report b; total; end") == """
    a spoils no other report
      after line 2: add reset rw_page_length
    Reports to mend: 1 of 2\n
    """
  expect listed("report a; total").starts_with("a spoils no other report\n")
  expect listed("") == "Reports to mend: 0 of 0\n"
}

test "ties and spoiled reports go in batch order, and not by name" {
  expect listed("report z; total; eject; report m; total; end; report a; total") == """
    z spoils m, a
      line 3: change eject to end
    a spoils z, m
      after line 8: add end
    Reports to mend: 2 of 3\n
    """
}

test "feeding out an earlier report's page doesn't count as being spoiled" {
  expect listed("report a; total; report b; end").starts_with("a spoils no other report\n")
}

test "a report that has the largest amount isn't run after itself" {
  expect listed("report a; row 92233720368547758.07; end; report b; total; end")
    .starts_with("a spoils b\n")
  expect OldWriter.replay_each.calls.map(call => call.args.reports.size) == [1]
}

test "a report spoils just those that compare finds changed, and the worst comes first" (
  first: Sample,
  second: Sample,
  third: Sample,
) {
  set_time_limit(120s)
  reports = samples.reports([first, second, third])
  untried = Comparison(reports)
  var expected = List<(Int, Text)>()
  for earlier, report in reports {
    alone = old_writer.run([report])[0]
    if alone.left == alone.found { continue }

    var spoiled = List<Text>()
    for later, other in reports {
      if later == earlier { continue }
      var comparison = copy untried
      _ = comparison.try_order([earlier, later])
      if comparison.has_changes() { spoiled.push(other.name) }
    }

    names = if spoiled.is_empty() { "no other report" } else { spoiled.join(", ") }
    expected.push((-spoiled.size, "{report.name} spoils {names}"))
  }

  list = Mending(reports).list()
  expect list.lines().filter(line => not line.starts_with(" ")).map(line => copy line)
    == expected.sorted().map(each => each.1) + ["Reports to mend: {expected.size} of 3"]
}
