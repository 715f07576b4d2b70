// Works out what a report says, before it's broken into pages.
import ./batch { Call, Step }
import ./columns { Label, Line, Money }

pub type Place = outside_group | opens_group(heading: Label) | inside_group(heading: Label)

// A heading is never an entry by itself. It's part of its group's first entry, so a page break
// can't come between them. A `new-page` between them counts as one above the heading.
pub data Entry { place: Place, line: Line, starts_page: Bool }
  where line is :row(_, _, _) | :no_entries | :subtotal(_) | :total(_)

// The lines that an entry stands for.
pub spec fn lines_of(entry: Entry) -> [Line] {
  if entry.place is :opens_group(heading) { [:heading(heading), entry.line] } else { [entry.line] }
}

// The call that a line stands for, if there is one.
pub spec fn call_behind(line: Line) -> [Call] {
  match line {
    :heading(heading) => [:group(heading)]
    :row(label, amount, _) => [:row(label, amount)]
    :subtotal(_) => [:subtotal]
    :total(_) => [:total]
    :title(_, _) | :rule | :brought_forward(_) | :carried_forward(_) => []
    :continued(_) | :no_entries => []
  }
}

pub spec fn calls_behind(lines: [Line]) -> [Call] { lines.flat_map(line => call_behind(line)) }
pub spec fn all_lines(entries: [Entry]) -> [Line] { entries.flat_map(entry => lines_of(entry)) }

pub spec fn printing_calls(steps: [Step]) -> [Call] {
  steps.flat_map(step => {
    if step.call is :group(_) | :row(_, _) | :subtotal | :total { [step.call] } else { [] }
  })
}

spec fn group_of(entry: Entry) -> Label? {
  match entry.place {
    :outside_group => none
    :opens_group(heading) | :inside_group(heading) => heading
  }
}

// A group lasts until its subtotal, the total or the next heading.
spec fn open_group(above: [Entry]) -> Label? {
  if above.last() is some(last) and last.line is not :subtotal(_) { group_of(last) } else { none }
}

spec fn is_in_right_group(entry: Entry, above: [Entry]) -> Bool {
  if entry.line is :total(_) { return entry.place is :outside_group }
  entry.place is :opens_group(_) or group_of(entry) == open_group(above)
}

spec fn is_indented_if_grouped(entry: Entry) -> Bool {
  if entry.line is :row(_, _, is_indented) {
    is_indented == (group_of(entry) is not none)
  } else {
    true
  }
}

// "(no entries)" comes right under a heading, and nothing else is in that group.
spec fn marks_only_empty_groups(entries: [Entry]) -> Bool {
  every at, entry in entries {
    if entry.line is :no_entries {
      entry.place is :opens_group(_)
        and (at + 1 == entries.size or entries[at + 1].place is not :inside_group(_))
    }
  }
}

spec fn cents_in(entries: [Entry]) -> Int {
  entries.sum(entry => if entry.line is :row(_, amount, _) { amount.units } else { 0 })
}

spec fn cents_since_heading(entries: [Entry]) -> Int {
  last = entries.last() else return 0
  if last.place is :opens_group(_) { return cents_in([last]) }
  cents_since_heading(entries[..entries.size - 1]) + cents_in([last])
}

spec fn has_right_subtotals(entries: [Entry]) -> Bool {
  every at, entry in entries {
    if entry.line is :subtotal(sum) { sum.units == cents_since_heading(entries[..at + 1]) }
  }
}

spec fn has_right_total(entries: [Entry]) -> Bool {
  every at, entry in entries {
    if entry.line is :total(sum) { sum.units == cents_in(entries[..at]) }
  }
}

spec fn call_count(entries: [Entry]) -> Int { calls_behind(all_lines(entries)).size }

// Whether some `new-page` has just this many headings, rows, subtotals and totals above it.
spec fn has_new_page_at(steps: [Step], count: Int) -> Bool {
  claim if result { count <= printing_calls(steps).size }

  last = steps.last() else return false
  above = steps[..steps.size - 1]
  has_new_page_at(above, count) or (last.call is :new_page and printing_calls(above).size == count)
}

// An entry has two calls if it's a heading with a row or a subtotal.
spec fn is_under_new_page(entry: Entry, calls_above: Int, steps: [Step]) -> Bool {
  has_new_page_at(steps, calls_above)
    or (call_count([entry]) == 2 and has_new_page_at(steps, calls_above + 1))
}

spec fn has_right_breaks(entries: [Entry], steps: [Step]) -> Bool {
  every at, entry in entries {
    entry.starts_page == is_under_new_page(entry, call_count(entries[..at]), steps)
  }
}

// Where `new-page` has come since the last entry. A heading that's waiting for its first entry has
// its own flag, since an empty group's "(no entries)" goes between the two.
data Breaks { above_heading: Bool = false, above_next: Bool = false }

fn Breaks.take_any(edit self) -> Bool {
  taken = replace(edit self, Breaks {})
  taken.above_heading or taken.above_next
}

// Gives a group that has printed nothing a line to go under its heading.
fn close_group(edit entries: List<Entry>, edit place: Place, edit breaks: Breaks) {
  starts_page = replace(edit breaks.above_heading, false)
  if place is :opens_group(_) {
    entries.push(Entry { place, line: :no_entries, starts_page })
  }

  place = :outside_group
}

// A heading waits for its group's first entry.
spec fn held_back(place: Place) -> [Call] {
  if place is :opens_group(heading) { [:group(heading)] } else { [] }
}

pub fn of_steps(steps: [Step]) -> List<Entry> uses nothing {
  // Every heading, row, subtotal and total of the report is kept, in order, and none is added.
  claim calls_behind(all_lines(result)) == printing_calls(steps)

  // Each entry is in the group that's open, if any, and only a group's rows are indented.
  claim every at, entry in result { is_in_right_group(entry, result[..at]) }
  claim every entry in result { is_indented_if_grouped(entry) }
  claim marks_only_empty_groups(result)

  // A subtotal is the sum of the rows since the last heading, and the total of all the rows above
  // it.
  claim has_right_subtotals(result)
  claim has_right_total(result)

  // An entry starts a page just if a `new-page` comes right above it, or right under its heading.
  claim has_right_breaks(result, steps)

  var entries = List<Entry>(), place = Place.outside_group, breaks = Breaks {}
  var subtotal: Money = 0, total: Money = 0
  for done, step in steps {
    invariant calls_behind(all_lines(entries)) + held_back(place) == printing_calls(steps[..done])
    invariant every at, entry in entries { is_in_right_group(entry, entries[..at]) }
    invariant every entry in entries { is_indented_if_grouped(entry) }
    invariant marks_only_empty_groups(entries)
    invariant has_right_subtotals(entries)
    invariant has_right_total(entries)
    invariant has_right_breaks(entries, steps[..done])
    invariant every at, entry in entries {
      0 < call_count([entry]) <= call_count(entries) - call_count(entries[..at])
    }

    invariant breaks.above_next
      == has_new_page_at(steps[..done], printing_calls(steps[..done]).size)
    invariant breaks.above_heading
      == (place is :opens_group(_) and has_new_page_at(steps[..done], call_count(entries)))
    invariant subtotal.units
      == if place is :opens_group(_) { 0 } else { cents_since_heading(entries) }
    invariant total.units == cents_in(entries)
    invariant match place {
      :outside_group => open_group(entries) is none
      :opens_group(_) => true
      :inside_group(heading) =>
        open_group(entries) == heading and entries[entries.size - 1].line is :row(_, _, _)
    }

    match step.call {
      :group(heading) => {
        close_group(edit entries, edit place, edit breaks)
        place = :opens_group(heading)
        breaks = Breaks { above_heading: breaks.above_next }
        subtotal = 0
      }
      :row(label, amount) => {
        line = Line.row(label, amount, place is not :outside_group)
        entries.push(Entry { place, line, starts_page: breaks.take_any() })
        if place is :opens_group(heading) { place = :inside_group(heading) }
        subtotal += amount
        total += amount
      }
      :subtotal => {
        entries.push(Entry { place, line: :subtotal(subtotal), starts_page: breaks.take_any() })
        place = :outside_group
      }
      :total => {
        close_group(edit entries, edit place, edit breaks)
        entries.push(Entry { place, line: :total(total), starts_page: breaks.take_any() })
      }
      :new_page => breaks.above_next = true
      :set_page_length(_) | :set_label_width(_) | :set_amount_width(_) => {}
      :set_negatives(_) | :eject | :end | :reset(_) => {}
    }
  }

  close_group(edit entries, edit place, edit breaks)
  entries
}
