import ./columns { Columns }
import ./old_writer { OldWriter }
import ./samples { Sample }

test "the usual orders are every pair, and the whole batch both ways" {
  expect usual_orders(each(0, 1)).is_empty()
  expect "{usual_orders(2)}" == "[[0, 1], [1, 0]]"
  expect "{usual_orders(3)}"
    == "[[0, 1], [0, 2], [1, 0], [1, 2], [2, 0], [2, 1], [0, 1, 2], [2, 1, 0]]"
}

test "a stranded heading is a difference between the writers, and blames nobody" {
  reports = batch.parse("report a\npage-length 6\nrow 1\nrow 2\ngroup Fees\nrow 3")
  comparison = Comparison(reports)
  expect comparison.between_writers() == """
    Printed alone, the writers differ
      a, pages 1-2
        page 1, line 5, old         |Fees
        page 1, line 5, replacement |Carried forward                            3.00\n\n
    """
  expect not comparison.has_changes()
}

test "a change in the replacement would be reported" {
  reports = batch.parse("report a\ntotal\nend\nreport b\ntotal\nend")
  var comparison = Comparison(reports)
  Columns.format.answer_next(:ok("wrong\n\x0c"))
  expect comparison.try_order([1, 0]).starts_with("In the order b,a\n  replacement: b, page 1\n")
  expect comparison.has_changes()
  expect comparison.summary().ends_with("0 in the old writer, 1 in the replacement\n")
}

// Returns the pages that a comparison lists for a report, with ranges such as 1-3 spelled out.
fn listed_pages(text: Str, name: Str) -> List<Int> {
  var numbers = List<Int>()
  for line in text.lines() {
    rest = line.strip_prefix("  old writer: {name}, page") else continue
    for range in rest.trim_prefix("s").split(',') {
      ends = range.trim().split('-').map(end => end.to_int() else panic("a page is a number"))
      for number in ends[0]..=ends[ends.size - 1] { numbers.push(number) }
    }
  }

  numbers.sorted()
}

fn differing_pages(alone: Str, here: Str) -> List<Int> {
  expected = samples.pages_in(alone)
  actual = samples.pages_in(here)
  numbers: List<Int> = List.filled_by(max(expected.size, actual.size), at => at + 1)
  numbers.filter(number => expected.get(number - 1) != actual.get(number - 1))
}

test "an order lists just the pages that changed, and blames just their sources" (
  first: Sample,
  second: Sample,
  third: Sample,
) {
  set_time_limit(120s)
  as_written = samples.reports([first, second, third])
  var comparison = Comparison(as_written)

  // No report is at its own position, so a mix-up of the two would show.
  order: Order = [2, 0, 1]
  text = comparison.try_order(order)

  reports = order.map(position => as_written[position])
  runs = old_writer.run(reports)
  var page_count = 0, blamed = Set<Text>()
  for at, report in reports {
    alone = old_writer.run_alone(report)
    numbers = differing_pages(alone.text, runs[at].text)
    expect listed_pages(text, report.name) == numbers
    page_count += numbers.size
    for global in changes.find(report, alone, runs[at]).flat_map(page => page.globals) {
      origins = sources.find(global, reports[..at], runs[..at])
      expect not origins.is_empty()
      expect text.contains(findings.cause(global, runs[at - 1].left.value(global), origins))
      for source in origins {
        earlier = reports[..at].first_where(each => each.name == source.report)
        expect earlier is some(culprit) and source.steps.all(step => culprit.steps.has(step))
        expect not source.steps.is_empty()
        blamed.add("{report.name} is spoiled by {source.report}: rw_{global.name}")
      }
    }
  }

  summary = comparison.summary()
  expect blamed_in(summary) == blamed
  expect summary.ends_with("1 order: {page_count} in the old writer, 0 in the replacement\n")
  expect comparison.has_changes() == (page_count > 0)
}

// Splits each line of a summary into one for each of its globals.
fn blamed_in(summary: Str) -> Set<Text> {
  var blamed = Set<Text>()
  for line in summary.lines() {
    (reports, some(globals)) = line.cut_text(", through ") else continue
    for global in globals.split_text(", ") { blamed.add("{reports}: {global}") }
  }

  blamed
}

test "a group that's left open is blamed for the subtotal that it lets a tidy report spoil" {
  reports = batch.parse(
    "report open\ngroup G\nend\nreport tidy\nrow 5\ntotal\nend\nreport bill\ngroup H\nsubtotal"
  )
  var comparison = Comparison(reports)
  expect comparison.try_order([0, 2]) == "" and comparison.try_order([1, 2]) == ""
  text = comparison.try_order([0, 1, 2])
  expect comparison.summary().contains("bill is spoiled by open, through rw_group_sum\n")
  expect text.ends_with(
    "    rw_group_sum = 5.00\n"
      + "      left by open: rw_group at line 2\n"
      + "      left by tidy: rw_row at line 5\n\n"
  )
}

fn process_count() -> Int {
  OldWriter.run.calls.size + OldWriter.replay.calls.size + Columns.format.calls.size
}

// Each C call starts a process, which takes far longer than printing a short report.
test "a pair of short reports takes at most a dozen processes, whatever is left behind" (
  first: Sample,
  second: Sample,
) {
  reports = samples.reports([first, second])
  var comparison = Comparison(reports)
  before = process_count()
  _ = comparison.try_order([0, 1])
  expect process_count() - before <= 12
}
