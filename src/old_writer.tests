// These tests call the real C writer, and pin down its faults.
import ./samples { Sample }

const statement = """
  report statement
  row 100 Opening
  group Fees
  row -5 Card
  subtotal
  total
  end
  """

// Returns what the statement prints after the report with these lines, with spaces squeezed.
fn statement_after(earlier: Str) -> Text {
  reports = batch.parse("report earlier\n{earlier}\n{statement}")
  squeezed(print(reports)[print(reports[..1]).size..])
}

fn squeezed(text: Str) -> Text {
  lines = text.lines().filter(line => not line.starts_with("--"))
  lines.map(line => line.split(' ').filter(word => word != "").join(" ")).join("|")
}

const correct = "statement Page 1|Opening 100.00|Fees|Card -5.00|Subtotal -5.00|Total 95.00|\x0c"

test "the statement is right by itself, and after a report that tidies up" {
  expect squeezed(print(batch.parse(statement))) == correct
  expect statement_after("group A\nrow 1\nsubtotal\ntotal\nend") == correct
}

test "what an earlier report leaves behind spoils the statement" {
  expect statement_after("negatives brackets") == correct.replace("-5.00", "(5.00)")
  expect statement_after("row 1\nend") == correct.replace("95", "96")
  expect statement_after("group A\nrow 1\ntotal\nend") == correct.replace("total -5", "total -4")
  expect statement_after("group A\nend").contains("Page 1|A (continued)|Opening")
  expect statement_after("total\neject").starts_with("statement Page 2|Brought forward 0.00|")
  expect statement_after("total") == correct.replace("statement Page 1|", "")
  expect statement_after("page-length 6").contains("Carried forward 95.00|\x0cstatement Page 2")
}

test "it leaves a heading alone at the foot of a page" {
  text = print(batch.parse("report a\npage-length 6\nrow 1\nrow 2\ngroup Fees\nrow 3"))
  expect squeezed(text).contains("Fees|Carried forward 3.00|\x0c")
}

test "a trace has what each report found and left" {
  untidy = "report a\npage-length 9\nlabel-width 7\namount-width 8\nnegatives brackets\n"
    + "row 1\ngroup G\nrow 2.5"
  [first, second] = run(batch.parse("{untidy}\nreport b")) else panic("there are two reports")
  expect Global.all.map(global => first.found.value(global)).join(" ")
    == "60 32 14 minus none 0 0 0.00 0.00"
  expect Global.all.map(global => first.left.value(global)).join(" ")
    == "9 7 8 brackets \"G\" 5 1 2.50 3.50"
  expect first.after_each_call.map(counters => counters.line) == [0, 0, 0, 0, 3, 4, 5]
  expect second.found == first.left
}

// This fails if the old writer has state that Global doesn't list.
test "the listed globals are all that one report passes to the next" (
  first: Sample,
  second: Sample,
) {
  reports = samples.reports([first, second])
  later = run(reports)[1]
  expect replay(reports[1..], later.found, [Global.all]) == [[later.text]]
  expect replay(reports[1..], later.found, [[]]) == [[print(reports[1..])]]
}

test "a replay prints the same after other replays as in a process of its own" (
  first: Sample,
  second: Sample,
  sets: [List<Global>; 3],
) {
  reports = samples.reports([first, second])
  found = run(reports)[1].found
  expect replay(reports, found, sets)
    == sets.map(set => reports.map(report => replay([report], found, [set])[0][0]))
}

test "one call stops replaying after about a megabyte, but always replays its first set" {
  sets = List.filled(9, List<Global>())
  for (rows, count) in [(1, 9), (6_000, 4), (30_000, 1)] {
    reports = batch.parse("report a\n" + "row 1\n".repeat(rows))
    alone = run_alone(reports[0])
    expect replay(reports, alone.found, sets).map(texts => texts.join("|"))
      == List.filled(count, alone.text)
  }
}

test "a set that's replayed has every report, even after a megabyte" {
  reports = batch.parse("report a\n" + "row 1\n".repeat(30_000) + "end\nreport b\ntotal")
  alone = reports.map(report => print([report]))
  expect replay(reports, run_alone(reports[0]).found, [[], []]) == [alone]
}

test "a reset puts just its own global back, whichever report moved it, and prints nothing" {
  untidy = "report a\npage-length 9\nlabel-width 7\namount-width 8\nnegatives brackets\n"
    + "group G\nrow 2.5\n{each("", "report b\n")}"
  reset = each(Global.all)
  if reset is :line | :page { return }

  plain = run_alone(batch.parse(untidy)[0])
  reports = batch.parse("{untidy}reset rw_{reset.name}")
  left = run(reports)[reports.size - 1].left
  expect print(reports) == plain.text
  expect left.value(reset) == plain.found.value(reset)
  expect Global.all.filter(global => left.value(global) != plain.left.value(global)) == [reset]
}

test "each report that's printed after another's leftovers comes out as it does in that pair" (
  first: Sample,
  second: Sample,
  third: Sample,
) {
  reports = samples.reports([first, second, third])
  expect replay(reports[1..], run_alone(reports[0]).left, [Global.all])
    == [reports[1..].map(later => run([reports[0], later])[1].text)]
}

test "new-page feeds out a page that has been begun, and leaves its group open" {
  text = print(batch.parse("report a\nnew-page\ngroup G\nrow 1 x\nnew-page\nnew-page\nsubtotal"))
  expect squeezed(text)
    == "a Page 1|G|x 1.00|\x0ca Page 2|Brought forward 1.00|G (continued)|Subtotal 1.00"
}
