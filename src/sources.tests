import ./columns { Money }
import ./samples { Sample }

// Returns the reports and line numbers behind a global, in a batch whose lines end with `;`.
fn behind(global: Global, lines: Str) -> Text {
  reports = samples.parse(lines)
  found = find(global, reports, old_writer.run(reports))
  found.map(source => "{source.report}{source.steps.map(step => step.line_number)}").join(" ")
}

test "a setting or a heading comes from the last call that set it" {
  expect behind(:page_length, "report a; page-length 9; report b; total; end") == "a[2]"
  expect behind(:label_width, "report a; label-width 9; report b; label-width 9") == "b[4]"
  expect behind(:amount_width, "report a; amount-width 9; amount-width 8") == "a[3]"
  expect behind(:negatives, "report a; negatives brackets") == "a[2]"
  expect behind(:negatives, "report a; negatives brackets; report b; negatives minus") == ""
  expect behind(:heading, "report a; group G; group H; row 1; report b; row 1") == "a[3]"
}

test "a sum comes from the rows since it was cleared" {
  expect behind(:running_sum, "report a; row 1; row 0; report b; row 2; row 3") == "a[2] b[5, 6]"
  expect behind(:running_sum, "report a; row 1; report b; total; report c; row 2") == "c[6]"
  expect behind(:group_sum, "report a; row 1; group G; row 2; report b; row 3") == "a[3, 4] b[6]"
  expect behind(:group_sum, "report a; group G; row 2; report b; group G; subtotal; group H; row 2")
    == "b[8]"
}

test "amounts that cancel out aren't blamed, and don't hide what came before" {
  expect behind(:running_sum, "report a; row 5; report b; row -5; row 5") == "a[2]"
  expect behind(:running_sum, "report a; row 5; report b; row -5; report c; row 1") == "c[6]"
}

test "a group that's left open is blamed only if it let later rows into the subtotal" {
  open = "report a; group G; group H; end"
  expect behind(:group_sum, "{open}; report b; end; report c; row 1; report d; row 1")
    == "a[3] c[8] d[10]"
  expect behind(:group_sum, "{open}; report b; group I; report c; row 1") == "b[6] c[8]"
  expect behind(:group_sum, "{open}; report b; group I; row 1") == "b[7]"
  expect behind(:group_sum, "{open}; report b; row 1; row -1; group I; row 1") == "b[6, 7, 9]"
  expect behind(:group_sum, "{open}; report b; row 1; group I; subtotal; group J; row 1") == "b[10]"
  expect behind(:running_sum, "{open}; report b; row 1") == "b[6]"
}

test "a position comes from the calls that began pages or filled the last one" {
  two_pages = "report a; page-length 6; row 1; row 1; row 1; row 1; row 1"
  expect behind(:page, two_pages) == "a[3, 6]"
  expect behind(:line, two_pages) == "a[6, 7]"
  expect behind(:line, "{two_pages}; report b; row 1; row 1") == "b[9, 10]"
  expect behind(:line, "report a; row 1; report b; total") == "a[2] b[4]"
  expect behind(:page, "report a; total; eject; report b; end; report c; total; eject") == "c[7]"
}

fn amount_of(step: Step) -> Money {
  :row(_, amount) = step.call else panic("only a row adds to a sum")
  amount
}

test "the calls that are named account for the whole value" (
  first: Sample,
  second: Sample,
  third: Sample,
) {
  reports = samples.reports([first, second, third])
  runs = old_writer.run(reports)
  left = runs[2].left
  for global in Global.all {
    steps = find(global, reports, runs).flat_map(source => source.steps)
    expect steps.is_empty() == (left.value(global) == runs[0].found.value(global))
    match global {
      :group_sum => {
        rows = steps.filter(step => step.call is not :group(_))
        expect rows.sum(amount_of) == left.counters.group_sum
      }
      :running_sum => expect steps.sum(amount_of) == left.counters.running_sum
      :page => expect steps.size == left.counters.page
      :line => {
        printed = runs.map(run => run.text).join("")
        last_page = printed.split('\x0c').last() else panic("a split is never empty")
        by_writer = ["Page", "---", "Brought", "continued"]
        expect steps.size
          == last_page.lines().count(line => not by_writer.any(word => line.contains(word)))
      }
      :page_length | :label_width | :amount_width | :negatives | :heading => {
        just_those = Report { ..reports[0], steps }
        expect old_writer.run_alone(just_those).left.value(global) == left.value(global)
      }
    }
  }
}

// Returns just the reports that are named, without any rows that aren't.
fn named_in(reports: [Report], sources: [Source]) -> List<Report> {
  sources.map(source => {
    report = reports.first_where(each => each.name == source.report) else panic("it's in the batch")
    steps = report.steps.filter(step => step.call is not :row(_, _) or source.steps.has(step))
    Report { ..report, steps }
  })
}

fn expect_no_culprit_is_missing(reports: [Report]) {
  runs = old_writer.run(reports)
  for global in Global.all {
    left = runs[runs.size - 1].left.value(global)
    fresh = runs[0].found.value(global)
    if left == fresh { continue }

    reruns = old_writer.run(named_in(reports, find(global, reports, runs)))
    left_again = reruns[reruns.size - 1].left.value(global)
    expect left_again != fresh

    // How far a position moves also depends on the page length, and on where the report began.
    expect left_again == left or global is :line | :page
  }
}

test "the reports that are named leave the global behind with no help from the others" (
  first: Sample,
  second: Sample,
  third: Sample,
) {
  reports = samples.reports([first, second, third])
  for count in 2..=3 { expect_no_culprit_is_missing(reports[..count]) }
}

test "no culprit is missing, however three reports open, fill and close their groups" {
  bodies = ["group G", "row 1", "row -1\ntotal", "row 1\ngroup G\nrow 2", "group G\nsubtotal"]
  var text = ""
  for name in ["a", "b", "c"] {
    text.add("report {name}\n{bodies[each(0..bodies.size)]}\nend\n")
  }

  expect_no_culprit_is_missing(batch.parse(text))
}

// Names the globals that this call clears, under calls that have moved all nine.
fn cleared_by(call: Str) -> Text {
  settings = "page-length 9; label-width 7; amount-width 8; negatives brackets"
  reports = samples.parse("report a; {settings}; group G; row 1; {call}")
  run = old_writer.run_alone(reports[0])
  cleared = Global.all.filter(global => contribution(global, 0, reports[0], run).steps.is_empty())
  expect cleared == Global.all.filter(global => run.left.value(global) == run.found.value(global))
  cleared.map(global => global.name).join(" ")
}

test cleared_by {
  "row 1"                => ""
  "reset rw_page_length" => "page_length"
  "reset rw_heading"     => "heading"
  "reset rw_group_sum"   => "group_sum"
  "reset rw_running_sum" => "running_sum"
  "subtotal"             => "heading group_sum"
  "total"                => "heading running_sum"
  "new-page"             => "line"
  "eject"                => "line"
  "end"                  => "line page"
}

test "a reset hides the calls above it, for its own global only" {
  sums = "report a; group G; row 5; report b; row 7; reset rw_running_sum; report c; row 2"
  expect behind(:running_sum, sums) == "c[8]"
  expect behind(:group_sum, sums) == "a[2, 3] b[5] c[8]"
  expect behind(:page_length, "report a; page-length 9; report b; reset rw_page_length") == ""
}

test "a group that was left open is blamed for just the rows that are still in the subtotal" {
  expect behind(:group_sum, "report a; group G; row 1; reset rw_group_sum; report b; row 2")
    == "a[2] b[6]"

  filled = "report a; group G; report b; row 1; reset rw_heading"
  expect behind(:heading, filled) == ""
  expect behind(:group_sum, "{filled}; report c; row 2") == "a[2] b[4]"
  expect behind(:group_sum, "{filled}; reset rw_group_sum; report c; group H; row 2") == "c[9]"
}

test "no call is blamed for a global that was reset after it" (
  first: Sample,
  second: Sample,
  third: Sample,
) {
  reports = samples.reports([first, second, third])
  runs = old_writer.run(reports)
  for reset in reports.flat_map(report => report.steps) {
    :reset(global) = reset.call else continue
    for step in find(global, reports, runs).flat_map(source => source.steps) {
      // Clearing the subtotal doesn't close its group.
      is_open_group = global is :group_sum and step.call is :group(_)
      expect step.line_number > reset.line_number or is_open_group
    }
  }
}
