import sim
import ./samples { Sample }

fn changes_in_last(reports: [Report]) -> List<ChangedPage> {
  last = reports.size - 1
  find(reports[last], old_writer.run(reports[last..])[0], old_writer.run(reports)[last])
}

// Returns each changed page's number, and the globals behind it.
fn behind(earlier: Str, later: Str) -> Text {
  changed = changes_in_last(batch.parse("report a\n{earlier}\nreport b\n{later}"))
  changed
    .map(page => {
      "{page.difference.number}:{page.globals.map(global => global.name).join("+")}"
    })
    .join(" ")
}

test behind {
  "row 1\ntotal\nend", "row 1\ntotal"               => ""
  "label-width 9", "row 1"                          => "1:label_width"
  "amount-width 9", "row 1"                         => "1:amount_width"
  "negatives brackets", "row -1"                    => "1:negatives"
  "group G\nend", "row 1"                           => "1:heading"
  "total", "row 1"                                  => "1:line"
  "total\neject", "row 1"                           => "1:page"
  "group G\nrow 1\ntotal\nend", "group H\nsubtotal" => "1:group_sum"
  "row 1\nend", "total"                             => "1:running_sum"
}

test "a leftover that made no difference isn't named" {
  expect behind("page-length 50\nnegatives brackets\ngroup G\nrow 1\nend", "group H\nrow 1") == ""
  expect behind("page-length 50\nnegatives brackets\nrow 1\nend", "row 1\ntotal") == "1:running_sum"
  expect behind("row 1", "end") == ""
}

test "each page has its own causes" {
  later = "page-length 6\nrow 1\nrow 1\nrow 1\nrow -1"
  expect behind("negatives brackets", later) == "2:negatives"
  expect behind("negatives brackets\nrow 1\nend", later) == "1:running_sum 2:negatives+running_sum"
}

test "a page that's added or lost is a changed page" {
  expect behind("page-length 6", "row 1\n".repeat(4)) == "1:page_length 2:page_length"
  expect behind("page-length 99", "row 1\n".repeat(70)) == "1:page_length 2:page_length"
}

test "leftovers that cancel each other aren't named" {
  expect behind("label-width 31\namount-width 15\nrow 1\nend", "total") == "1:running_sum"
}

fn page_of(text: Str, number: Int) -> Text? {
  text.trim_chars("\x0c").split('\x0c').get(number - 1).map(page => copy page)
}

test "exactly the changed pages are found, and their globals are enough and all needed" (
  first: Sample,
  second: Sample,
  third: Sample,
) {
  set_time_limit(120s)
  reports = samples.reports([first, second, third])
  in_batch = old_writer.run(reports)[2]
  alone = old_writer.print(reports[2..])
  changed = changes_in_last(reports)
  for number in 1..=(alone + in_batch.text).count("\x0c") + 1 {
    expect changed.any(page => page.difference.number == number)
      == (page_of(alone, number) != page_of(in_batch.text, number))
  }

  if changed.is_empty() { return }
  ChangedPage { difference, globals } = changed[Sim.below(changed.size)]
  wrong = page_of(in_batch.text, difference.number)
  expect page_of(old_writer.replay(reports[2], in_batch.found, globals), difference.number) == wrong
  for dropped in globals {
    fewer = globals.filter(global => global != dropped)
    expect page_of(old_writer.replay(reports[2], in_batch.found, fewer), difference.number) != wrong
  }
}
