// These tests read the printed text as a person would, so they cover the C formatter too.
import ./columns { Money }
import ./old_writer
import ./samples { Sample }

// Returns the words of each line of each page.
fn read_pages(text: Str) -> List<List<List<Str>>> {
  samples.pages_in(text).map(page => page.lines().map(line => line.words().list()))
}

fn amount_on(line: [Str]) -> Money {
  digits = line[line.size - 1].replace("(", "-").replace(")", "")
  Money.read(digits) else panic("the line ends with an amount")
}

fn is_heading(line: [Str]) -> Bool { line[0].starts_with("G") }

fn ends_with_heading(page: [List<Str>]) -> Bool {
  page.last_where(line => line[0] != "Carried") is some(last) and is_heading(last)
}

test "pages fit, are numbered, and never end with a heading" (sample: Sample) {
  for at, page in read_pages(print(samples.reports([sample])[0])) {
    expect page.size <= (sample.page_length.map(length => Int(length)) else 60)
    expect page[0].join(" ") == "n0 Page {at + 1}"
    expect not ends_with_heading(page)
  }
}

test "every row is printed once, and every total is the sum of its rows" (sample: Sample) {
  text = print(samples.reports([sample])[0])
  printed = read_pages(text)
  var rows = List<(Text, Money)>(), group_start = 0
  for at, page in printed {
    expect (page[2][0] == "Brought") == (at > 0)
    expect (page[page.size - 1][0] == "Carried") == (at < printed.size - 1)
    for line in page {
      match line[0] {
        "Brought" | "Carried" | "Total" => expect amount_on(line) == rows.sum(row => row.1)
        "Subtotal" => expect amount_on(line) == rows[group_start..].sum(row => row.1)
        label if label.starts_with("r") => rows.push((label, amount_on(line)))
        else => if line.size == 1 and is_heading(line) { group_start = rows.size }
      }
    }
  }

  var expected = List<(Text, Money)>()
  for number, section in sample.sections {
    for at, amount in section.amounts {
      expected.push(("r{number}.{at}", Money.units(amount * 100)))
    }
  }

  expect rows == expected
}

test "a tidy report is the old writer's, byte for byte, unless that strands a heading" (
  sample: Sample,
) {
  var tidy = Sample { ..sample, new_pages: [] }
  for edit section in tidy.sections { section.has_subtotal = true }
  reports = samples.reports([tidy])
  var old_text = old_writer.print(reports)

  // The replacement feeds out the last page even if the report forgets to.
  if tidy.ending is none and old_text != "" { old_text.push('\x0c') }
  is_stranded = read_pages(old_text).any(page => ends_with_heading(page))
  expect (print(reports[0]) == old_text) == not is_stranded
}

fn without_carried_forward(text: Str) -> List<List<List<Str>>> {
  read_pages(text).map(page => page.filter(line => line[0] != "Carried"))
}

test "with new-page, a tidy report is still the old writer's, but for the totals carried forward" (
  sample: Sample,
) {
  var tidy = sample
  for edit section in tidy.sections { section.has_subtotal = true }
  reports = samples.reports([tidy])
  old_text = old_writer.print(reports)
  new_text = print(reports[0])
  is_stranded = read_pages(old_text).any(page => ends_with_heading(page))
  expect (without_carried_forward(new_text) == without_carried_forward(old_text)) == not is_stranded
}

// Returns each page's headings and entries, without what a break adds.
fn bodies_in(text: Str) -> List<List<Text>> {
  read_pages(text).map(page => {
    lines = page[2..].filter(line => line[0] is not "Brought" | "Carried")
    lines.filter(line => not line.has("(continued)")).map(line => line.join(" "))
  })
}

test "new-page leaves no page empty, and changes no heading, row, subtotal or total" (
  sample: Sample,
) {
  bodies = bodies_in(print(samples.reports([sample])[0]))
  expect bodies.all(body => not body.is_empty())

  without = bodies_in(print(samples.reports([Sample { ..sample, new_pages: [] }])[0]))
  expect bodies.flat_map(body => body) == without.flat_map(body => body)
}

test "the default page is as long as the old writer's" {
  reports = batch.parse("report a\n" + "row 1\n".repeat(200) + "end")
  expect print(reports[0]) == old_writer.print(reports)
}

test "a report is identical whatever was printed before it" (first: Sample, second: Sample) {
  [earlier, later] = samples.reports([first, second]) else panic("there are two reports")
  alone = print(later)
  _ = print(earlier)
  _ = old_writer.print([earlier])
  expect print(later) == alone
}

test "resets are ignored" (sample: Sample) {
  without = Sample { ..sample, resets: [] }
  expect print(samples.reports([sample])[0]) == print(samples.reports([without])[0])
}
