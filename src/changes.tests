import ./old_writer { Globals }
import ./samples { Sample }

fn changes_in_last(reports: [Report]) -> List<ChangedPage> {
  last = reports.size - 1
  find(reports[last], old_writer.run_alone(reports[last]), old_writer.run(reports)[last])
}

// Returns each changed page's number, and the globals behind it.
fn behind(earlier: Str, later: Str) -> Text {
  changed = changes_in_last(batch.parse("report a\n{earlier}\nreport b\n{later}"))
  changed
    .map(page => {
      "{page.difference.number}:{page.globals.map(global => global.name).join("+")}"
    })
    .join(" ")
}

test behind {
  "row 1\ntotal\nend", "row 1\ntotal"               => ""
  "label-width 9", "row 1"                          => "1:label_width"
  "amount-width 9", "row 1"                         => "1:amount_width"
  "negatives brackets", "row -1"                    => "1:negatives"
  "group G\nend", "row 1"                           => "1:heading"
  "total", "row 1"                                  => "1:line"
  "total\neject", "row 1"                           => "1:page"
  "group G\nrow 1\ntotal\nend", "group H\nsubtotal" => "1:group_sum"
  "row 1\nend", "total"                             => "1:running_sum"
}

test "a leftover that made no difference isn't named" {
  expect behind("page-length 50\nnegatives brackets\ngroup G\nrow 1\nend", "group H\nrow 1") == ""
  expect behind("page-length 50\nnegatives brackets\nrow 1\nend", "row 1\ntotal") == "1:running_sum"
  expect behind("row 1", "end") == ""
}

test "each page has its own causes" {
  later = "page-length 6\nrow 1\nrow 1\nrow 1\nrow -1"
  expect behind("negatives brackets", later) == "2:negatives"
  expect behind("negatives brackets\nrow 1\nend", later) == "1:running_sum 2:negatives+running_sum"
}

test "a page that's added or lost is a changed page" {
  expect behind("page-length 6", "row 1\n".repeat(4)) == "1:page_length 2:page_length"
  expect behind("page-length 99", "row 1\n".repeat(70)) == "1:page_length 2:page_length"
}

test "leftovers that cancel each other aren't named" {
  expect behind("label-width 31\namount-width 15\nrow 1\nend", "total") == "1:running_sum"
}

fn page_of(text: Str, number: Int) -> Text? { samples.pages_in(text).get(number - 1) }

fn replayed(report: Report, found: Globals, globals: List<Global>) -> Text {
  old_writer.replay([report], found, [globals])[0][0]
}

// Every set of globals, whether or not they were left behind. Each bit of a number picks one.
fn all_sets() -> List<List<Global>> {
  List.filled_by(1 << Global.all.size, bits => {
    Global.all.filter(global => ((bits >> Int(global)) & 1) == 1)
  })
}

// Each page's globals have to give that page, and no smaller set of any globals may.
fn expect_fewest(report: Report, in_batch: Trace, changed: [ChangedPage]) {
  for globals in all_sets() {
    pages = changed.filter(page => page.globals == globals or page.globals.size > globals.size)
    if pages.is_empty() { continue }

    text = replayed(report, in_batch.found, globals)
    for page in pages {
      number = page.difference.number
      expect (page_of(text, number) == page_of(in_batch.text, number)) == (page.globals == globals)
    }
  }

  expect changed.all(page => page.globals == Global.all.filter(global => page.globals.has(global)))
}

test "exactly the changed pages are found, and their globals are the fewest that will do" (
  first: Sample,
  second: Sample,
  third: Sample,
) {
  set_time_limit(120s)
  reports = samples.reports([first, second, third])
  in_batch = old_writer.run(reports)[2]
  alone = old_writer.print(reports[2..])
  changed = changes_in_last(reports)
  for number in 1..=(alone + in_batch.text).count("\x0c") + 1 {
    expect changed.any(page => page.difference.number == number)
      == (page_of(alone, number) != page_of(in_batch.text, number))
  }

  expect_fewest(reports[2], in_batch, changed)
}

test "the fewest are named even if no single global could be left out of a larger set" {
  // The two widths cancel out in a total's line, so dropping just one of them changes the page.
  reports = batch.parse("report a\nlabel-width 31\namount-width 15\nrow 1\nend\nreport b\ntotal")
  in_batch = old_writer.run(reports)[1]
  larger: List<Global> = [:label_width, :amount_width, :running_sum]
  expect replayed(reports[1], in_batch.found, larger) == in_batch.text
  for dropped in larger {
    others = larger.filter(global => global != dropped)
    expect replayed(reports[1], in_batch.found, others) != in_batch.text
  }

  expect changes_in_last(reports).map(page => page.globals) == [[:running_sum]]
}

test "the fewest are named for each page when all nine globals are left behind" {
  earlier = "page-length 9\nlabel-width 31\namount-width 15\nnegatives brackets\ngroup G\nrow 1"
  later = "row -1\ngroup H\nsubtotal\n" + "row 1\n".repeat(8) + "total"
  reports = batch.parse("report a\n{earlier}\nreport b\n{later}")
  [first, second] = old_writer.run(reports) else panic("there are two reports")
  expect Global.all.all(global => second.found.value(global) != first.found.value(global))

  changed = changes_in_last(reports)
  expect changed.map(page => page.difference.number) == [1, 2, 3]
  expect_fewest(reports[1], second, changed)
}

test "the fewest are named when the replays take several C calls" {
  earlier = "page-length 9\nlabel-width 900\namount-width 15\nnegatives brackets\ngroup G\nrow 1"
  later = "row -1\ngroup H\nsubtotal\n" + "row 1\n".repeat(30) + "total"
  reports = batch.parse("report a\n{earlier}\nreport b\n{later}")
  changed = changes_in_last(reports)
  expect OldWriter.replay.calls.size > 2
  expect_fewest(reports[1], old_writer.run(reports)[1], changed)
}

test "every set of any leftovers is a candidate, once, and smaller sets come first" {
  sets = all_sets()
  for leftovers in sets {
    candidates = subsets_by_size(leftovers)
    expected = sets.filter(set => set.all(global => leftovers.has(global)))
    expect candidates.size == expected.size and Set.of(candidates) == Set.of(expected)
    expect candidates.map(set => set.size).is_sorted()
  }
}

test "a leftover that's left out of the search makes no difference, whatever it comes with" (
  first: Sample,
  second: Sample,
  globals: List<Global>,
) {
  reports = samples.reports([first, second])
  found = old_writer.run(reports)[1].found
  sets: [[Global]] = [globals, Global.all]
  for set in sets {
    searched = set.filter(global => can_affect(global, reports[1]))
    by_set = old_writer.replay(reports[1..], found, [set, searched])
    expect by_set[0] == by_set[1]
  }
}
