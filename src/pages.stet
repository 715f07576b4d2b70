// The replacement's page breaks and carried totals.
import ./batch { PageLength }
import ./columns { Label, Line, Money }
import ./entries { Entry, all_lines, lines_of }

pub type Page = List<Line>

spec fn is_entry(line: Line) -> Bool {
  line is :row(_, _, _) | :no_entries | :subtotal(_) | :total(_)
}

spec fn cents_in_rows(lines: [Line]) -> Int {
  lines.sum(line => if line is :row(_, amount, _) { amount.units } else { 0 })
}

spec fn entries_in(lines: [Line]) -> [Line] { lines.filter(line => is_entry(line)) }
spec fn entries_on(pages: [Page]) -> [Line] { pages.flat_map(page => entries_in(page)) }

spec fn is_body(line: Line) -> Bool { is_entry(line) or line is :heading(_) }

spec fn body_in(lines: [Line]) -> [Line] { lines.filter(line => is_body(line)) }
pub spec fn body_on(pages: [Page]) -> [Line] { pages.flat_map(page => body_in(page)) }

spec fn has_no_lone_heading(page: [Line]) -> Bool {
  every at, line in page {
    if line is :heading(_) | :continued(_) { at + 1 < page.size and is_entry(page[at + 1]) }
  }
}

spec fn carries(page: [Line], cents: Int) -> Bool {
  page.size > 0 and page[page.size - 1] is :carried_forward(total) and total.units == cents
}

spec fn brings(page: [Line], cents: Int) -> Bool {
  page.size > 2 and page[2] is :brought_forward(total) and total.units == cents
}

spec fn cents_on(pages: [Page]) -> Int { pages.sum(page => cents_in_rows(page)) }

// What comes under the total brought forward, on a page whose first entry is `next`.
spec fn resumes_with(page: [Line], next: Entry) -> Bool {
  match next.place {
    :outside_group => page.size > 3 and page[3] == next.line
    :opens_group(heading) => page.size > 4 and page[3] == :heading(heading) and page[4] == next.line
    :inside_group(heading) => {
      page.size > 4 and page[3] == :continued(heading) and page[4] == next.line
    }
  }
}

spec fn is_too_full(page: [Line], next: Entry, length: Int) -> Bool {
  page.size + lines_of(next).size > length
}

spec fn needs_break(page: [Line], next: Entry, length: Int) -> Bool {
  next.starts_page or is_too_full(page, next, length)
}

// No entry that should start a page is under another on this one, whose first is `body[first]`.
spec fn misses_no_break(page: [Line], body: [Entry], first: Int) -> Bool {
  every at, entry in body {
    if first < at < first + entries_in(page).size { not entry.starts_page }
  }
}

spec fn is_titled(page: [Line], title: Label, number: Int) -> Bool {
  page.size >= 2
    and page[0] is :title(text, printed)
    and text == title
    and printed == number
    and page[1] is :rule
}

// Apart from its title and what a break adds at each end, the page has only headings and entries.
spec fn has_no_stray_line(page: [Line], is_first: Bool, is_last: Bool) -> Bool {
  every at in 2..page.size {
    is_body(page[at])
      or (not is_first and (at == 2 or (at == 3 and page[at] is :continued(_))))
      or (not is_last and at == page.size - 1)
  }
}

// What the old writer keeps in globals. Each report gets its own.
type Pager {
  title: Label,
  length: PageLength,
  finished: List<Page> = [],
  page: Page,
  total: Money = 0,

  // Lets a claim name the entry that each break was made for.
  added: ProofOnly<List<Entry>> = proof_only([]),
}
  claim every page in @finished { page.size <= @length and has_no_lone_heading(page) }
  claim @page.size < @length and has_no_lone_heading(@page)
  claim @total.units == cents_on(@finished) + cents_in_rows(@page)
  claim every at, page in @finished { carries(page, cents_on(@finished[..at + 1])) }
  claim every at in 1..@finished.size { brings(@finished[at], cents_on(@finished[..at])) }
  claim @finished.is_empty() or brings(@page, cents_on(@finished))
  claim every at, page in @finished { is_titled(page, @title, at + 1) }
  claim is_titled(@page, @title, @finished.size + 1)
  claim every at, page in @finished { has_no_stray_line(page, is_first: at == 0, is_last: false) }
  claim has_no_stray_line(@page, is_first: @finished.is_empty(), is_last: true)
  claim @added.size == entries_on(@finished).size + entries_in(@page).size
  claim every at in 1..@finished.size {
    @added.get(entries_on(@finished[..at]).size) is some(next)
      and resumes_with(@finished[at], next)
      and needs_break(@finished[at - 1], next, @length)
  }
  claim if @finished.last() is some(previous) {
    @added.get(entries_on(@finished).size) is some(next)
      and resumes_with(@page, next)
      and needs_break(previous, next, @length)
  }
  claim every page in @finished { entries_in(page).size > 0 }
  claim (entries_in(@page).size > 0) == (@page.size > 2)
  claim every at, page in @finished {
    misses_no_break(page, @added, entries_on(@finished[..at]).size)
  }
  claim misses_no_break(@page, @added, entries_on(@finished).size)

spec fn Pager.body(self) -> [Line] { body_on(@finished) + body_in(@page) }

// As in the old writer, the last line of every page is kept for the carried total.
fn Pager.has_room_for(self, entry: Entry) -> Bool {
  height = if entry.place is :opens_group(_) { 2 } else { 1 }
  @page.size + height < @length
}

fn Pager.add(edit self, entry: Entry) {
  claim @length == old @length and @title == old @title
  claim @added == old @added + [entry]
  claim entries_in(@page).size > 0
  claim @body() == (old self).body() + lines_of(entry)

  // Only the first page can have nothing under its title and rule, and then it needs no break.
  if not @has_room_for(entry) or (entry.starts_page and @page.size > 2) {
    @finished.push(@page + [:carried_forward(@total)])
    @page = [:title(@title, @finished.size + 1), :rule, :brought_forward(@total)]
    if entry.place is :inside_group(heading) { @page.push(:continued(heading)) }
  }

  prove body_on(@finished) + body_in(@page) == (old self).body()
  spec above = @page
  if entry.place is :opens_group(heading) { @page.push(:heading(heading)) }
  @page.push(entry.line)
  prove entries_in(@page) == entries_in(above) + [entry.line]
  prove body_in(@page) == body_in(above) + lines_of(entry)
  if entry.line is :row(_, amount, _) { @total += amount }
  @added = proof_only(@added + [entry])
}

pub fn lay_out(title: Label, body: [Entry], length: PageLength) -> List<Page> uses nothing {
  // A heading always has an entry right under it, on the same page.
  claim every page in result { has_no_lone_heading(page) }

  // At each break, the totals carried and brought forward are both the sum of the rows so far.
  claim every at in 1..result.size {
    carries(result[at - 1], cents_on(result[..at])) and brings(result[at], cents_on(result[..at]))
  }

  // No entry is lost, repeated or moved, and each group's heading is printed once, just before its
  // first entry.
  claim body_on(result) == all_lines(body)

  // No page runs off the paper.
  claim every page in result { page.size <= length }

  // A page is broken only if the next entry starts a page or, with its heading, doesn't fit. That
  // entry begins the next page, under its own group's heading, which is "(continued)" only if the
  // group began earlier.
  claim every at in 1..result.size {
    body.get(entries_on(result[..at]).size) is some(next)
      and resumes_with(result[at], next)
      and needs_break(result[at - 1], next, length)
  }

  // An entry that starts a page is the first on its page, and yet no page is without an entry.
  claim every at, page in result { misses_no_break(page, body, entries_on(result[..at]).size) }
  claim every page in result { entries_in(page).size > 0 }

  // Pages have the report's title, are numbered from 1, and have no lines but the ones above.
  claim result.is_empty() == body.is_empty()
  claim every at, page in result { is_titled(page, title, at + 1) }
  claim every at, page in result {
    has_no_stray_line(page, is_first: at == 0, is_last: at == result.size - 1)
  }

  if body.is_empty() { return [] }

  var pager = Pager { title, length, page: [:title(title, 1), :rule] }
  for at, entry in body {
    invariant pager.added == body[..at]
    invariant at == 0 or entries_in(pager.page).size > 0
    invariant pager.body() == all_lines(body[..at])

    pager.add(entry)
  }

  pager.finished + [pager.page]
}
