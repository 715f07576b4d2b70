// The replacement's page breaks and carried totals.
import ./batch { PageLength, Report }
import ./columns { Label, Line, Money }
import ./entries { Entry }

pub type Page = List<Line>

// What the old writer keeps in globals. Each report gets its own.
type Pager {
  title: Label,
  length: PageLength,
  finished: List<Page> = [],
  page: Page,
  total: Money = 0,
}

// As in the old writer, the last line of every page is kept for the carried total.
fn Pager.has_room_for(self, entry: Entry) -> Bool {
  height = if entry.place is :opens_group(_) { 2 } else { 1 }
  @page.size + height < @length
}

fn Pager.add(edit self, entry: Entry) {
  if not @has_room_for(entry) {
    @finished.push(@page + [:carried_forward(@total)])
    @page = [:title(@title, @finished.size + 1), :rule, :brought_forward(@total)]
    if entry.place is :inside_group(heading) { @page.push(:continued(heading)) }
  }

  if entry.place is :opens_group(heading) { @page.push(:heading(heading)) }
  @page.push(entry.line)
  if entry.line is :row(_, amount, _) { @total += amount }
}

pub fn lay_out(report: Report, length: PageLength) -> List<Page> uses nothing {
  body = entries.of_steps(report.steps)
  if body.is_empty() { return [] }

  var pager = Pager { title: report.title, length, page: [:title(report.title, 1), :rule] }
  for entry in body { pager.add(entry) }
  pager.finished + [pager.page]
}
