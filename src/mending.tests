import ./comparison { Comparison }
import ./old_writer { Global, OldWriter }
import ./samples { Sample }
import ./new_writer

// Lists the mends of a batch whose lines end with `;`.
fn listed(lines: Str) -> Text {
  reports = samples.parse(lines)
  Mending(reports).list()
}

test "a report that spoils no other still gets its edits" {
  expect listed("report a; page-length 9; report b; total; end") == """
    a spoils no other report
      after line 2: add reset rw_page_length
    Reports to mend: 1 of 2\n
    """
  expect listed("report a; total").starts_with("a spoils no other report\n")
  expect listed("") == "Reports to mend: 0 of 0\n"
}

test "ties and spoiled reports go in batch order, and not by name" {
  expect listed("report z; total; eject; report m; total; end; report a; total") == """
    z spoils m, a
      line 3: change eject to end
    a spoils z, m
      after line 8: add end
    Reports to mend: 2 of 3\n
    """
}

test "feeding out an earlier report's page doesn't count as being spoiled" {
  expect listed("report a; total; report b; end").starts_with("a spoils no other report\n")
}

test "a report that has the largest amount isn't run after itself" {
  expect listed("report a; row 92233720368547758.07; end; report b; total; end")
    .starts_with("a spoils b\n")
  expect OldWriter.replay.calls.map(call => call.args.reports.size) == [1]
}

fn expect_list_agrees_with_compare(reports: [Report]) {
  untried = Comparison(reports)
  var expected = List<(Int, Text)>()
  for earlier, report in reports {
    alone = old_writer.run_alone(report)
    if alone.left == alone.found { continue }

    var spoiled = List<Text>()
    for later, other in reports {
      if later == earlier { continue }
      var comparison = copy untried
      _ = comparison.try_order([earlier, later])
      if comparison.has_changes() { spoiled.push(other.name) }
    }

    names = if spoiled.is_empty() { "no other report" } else { spoiled.join(", ") }
    expected.push((-spoiled.size, "{report.name} spoils {names}"))
  }

  list = Mending(reports).list()
  expect list.lines().filter(line => not line.starts_with(" ")).map(line => copy line)
    == expected.sorted().map(each => each.1)
      + ["Reports to mend: {expected.size} of {reports.size}"]
}

test "a report spoils just those that compare finds changed, and the worst comes first" (
  first: Sample,
  second: Sample,
  third: Sample,
) {
  set_time_limit(120s)
  expect_list_agrees_with_compare(samples.reports([first, second, third]))
}

test "reports that leave the same globals each spoil just those that compare finds changed" (
  repeated: Sample,
  other: Sample,
) {
  set_time_limit(120s)
  expect_list_agrees_with_compare(samples.reports([repeated, other, repeated]))
}

test "each report is replayed at most once for each different set of values that's left behind" (
  kinds: [Sample; 2],
  is_second_kind: [Bool; 4],
) {
  reports = samples.reports(is_second_kind.map(is_second => kinds[if is_second { 1 } else { 0 }]))
  _ = Mending(reports).list()

  var replayed = List<(List<Text>, Text)>()
  for call in OldWriter.replay.calls {
    expect call.args.sets == [Global.all]
    values = Global.all.map(global => call.args.found.value(global))
    for report in call.args.reports { replayed.push((values, report.name)) }
  }

  expect Set.of(replayed).size == replayed.size
  expect OldWriter.run.calls.sum(call => call.args.reports.size) == reports.size
}

// How one line of a generated batch is written.
data Spelling { is_indented: Bool, has_trailing_space: Bool, has_note_above: Bool, has_cr: Bool }

data BatchFile {
  samples: List<Sample>,
  spellings: List<Spelling>,  // These repeat down the file.
  has_byte_order_mark: Bool,
  has_last_ending: Bool,
} where 1 <= samples.size <= 3 and 1 <= spellings.size <= 5

fn BatchFile.text(self) -> Text {
  plain = samples.batch_text(@samples)
  var text = if @has_byte_order_mark { "\u{feff}" } else { "" }
  lines = plain.lines()
  for at, line in lines {
    spelling = @spellings[at % @spellings.size]
    ending = if spelling.has_cr { "\r\n" } else { "\n" }
    if spelling.has_note_above { text.add("# eject{ending}{ending}") }
    if spelling.is_indented { text.add(" \t") }
    text.add(line)
    if spelling.has_trailing_space { text.add(" ") }
    if at + 1 < lines.size or @has_last_ending { text.add(ending) }
  }

  text
}

fn edits_in(text: Str) -> List<Edit> {
  reports = batch.parse(text)
  Mending(reports).all_edits()
}

fn mended(text: Str) -> Text { edits.apply(text, edits_in(text)) }

test "in the edited batch, no order changes a page, and there's nothing more to mend" (
  file: BatchFile,
) {
  set_time_limit(120s)
  reports = batch.parse(mended(file.text()))
  expect Mending(reports).list() == "Reports to mend: 0 of {file.samples.size}\n"

  // An order of fewer reports is the start of one of these.
  alone = reports.map(report => old_writer.print([report]))
  for positions in [[0, 1, 2], [0, 2, 1], [1, 0, 2], [1, 2, 0], [2, 0, 1], [2, 1, 0]] {
    order = positions.filter(at => at < reports.size)
    runs = old_writer.run(order.map(at => reports[at]))
    expect runs.map(run => run.text) == order.map(at => alone[at])

    // Each report finds the globals as the first did, so a longer order is no different.
    expect runs.all(run => run.left == runs[0].found)
  }
}

test "mending changes nothing that a report prints alone, but for a missing last form feed" (
  file: BatchFile,
) {
  set_time_limit(120s)
  given = batch.parse(file.text())
  edited = batch.parse(mended(file.text()))
  expect edited.map(new_writer.print) == given.map(new_writer.print)
  for at, report in given {
    before = old_writer.print([report])
    form_feed = if before == "" or before.ends_with("\x0c") { "" } else { "\x0c" }
    expect old_writer.print([edited[at]]) == before + form_feed
  }
}

test "without any one of its edits, a report still leaves a global behind" (file: BatchFile) {
  set_time_limit(120s)
  text = file.text()
  given = batch.parse(text)
  needed = edits_in(text)
  for at, left_out in needed {
    position = given.find_last_where(each => each.line_number <= left_out.line_number)
      else panic("an edit is in a report")
    reports = batch.parse(edits.apply(text, needed[..at] + needed[at + 1..]))
    alone = old_writer.run_alone(reports[position])
    expect alone.left != alone.found
  }
}

test "undoing just the listed edits gives back every byte of the batch" (file: BatchFile) {
  text = file.text()
  needed = edits_in(text)
  edited = edits.apply(text, needed)
  var lines = edited.split_inclusive('\n').map(line => copy line)
  ending = if file.spellings[0].has_cr and text.has('\n') { "\r\n" } else { "\n" }

  // The edits go down the file, so undoing one puts the next at its listed line.
  for each in needed {
    match each.change {
      :eject_to_end => {
        edit line = lines[each.line_number - 1]
        expect line.trim() == "end"
        line = line.replace("end", "eject")
      }
      :add_end => expect lines.remove(each.line_number) == "end{ending}"
      :add_reset(global) => {
        expect lines.remove(each.line_number) == "reset rw_{global.name}{ending}"
      }
    }
  }

  last = text.lines().size
  gains_ending = not file.has_last_ending
    and needed.any(each => each.line_number == last and each.change is not :eject_to_end)
  expect lines.join("") == text + (if gains_ending { ending } else { "" })
}
