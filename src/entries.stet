// Works out what a report says, before it's broken into pages.
import ./batch { Call, Step }
import ./columns { Label, Line, Money }

pub type Place = outside_group | opens_group(heading: Label) | inside_group(heading: Label)

// A heading is never an entry by itself. It's part of its group's first entry, so a page break
// can't come between them.
pub data Entry { place: Place, line: Line }
  where line is :row(_, _, _) | :no_entries | :subtotal(_) | :total(_)

// The lines that an entry stands for.
pub spec fn lines_of(entry: Entry) -> [Line] {
  if entry.place is :opens_group(heading) { [:heading(heading), entry.line] } else { [entry.line] }
}

// The call that a line stands for, if there is one.
pub spec fn call_behind(line: Line) -> [Call] {
  match line {
    :heading(heading) => [:group(heading)]
    :row(label, amount, _) => [:row(label, amount)]
    :subtotal(_) => [:subtotal]
    :total(_) => [:total]
    :title(_, _) | :rule | :brought_forward(_) | :carried_forward(_) => []
    :continued(_) | :no_entries => []
  }
}

pub spec fn calls_behind(lines: [Line]) -> [Call] { lines.flat_map(line => call_behind(line)) }
pub spec fn all_lines(entries: [Entry]) -> [Line] { entries.flat_map(entry => lines_of(entry)) }

pub spec fn printing_calls(steps: [Step]) -> [Call] {
  steps.flat_map(step => {
    if step.call is :group(_) | :row(_, _) | :subtotal | :total { [step.call] } else { [] }
  })
}

spec fn group_of(entry: Entry) -> Label? {
  match entry.place {
    :outside_group => none
    :opens_group(heading) | :inside_group(heading) => heading
  }
}

// A group lasts until its subtotal, the total or the next heading.
spec fn open_group(above: [Entry]) -> Label? {
  if above.last() is some(last) and last.line is not :subtotal(_) { group_of(last) } else { none }
}

spec fn is_in_right_group(entry: Entry, above: [Entry]) -> Bool {
  if entry.line is :total(_) { return entry.place is :outside_group }
  entry.place is :opens_group(_) or group_of(entry) == open_group(above)
}

spec fn is_indented_if_grouped(entry: Entry) -> Bool {
  if entry.line is :row(_, _, is_indented) {
    is_indented == (group_of(entry) is not none)
  } else {
    true
  }
}

// "(no entries)" comes right under a heading, and nothing else is in that group.
spec fn marks_only_empty_groups(entries: [Entry]) -> Bool {
  every at, entry in entries {
    if entry.line is :no_entries {
      entry.place is :opens_group(_)
        and (at + 1 == entries.size or entries[at + 1].place is not :inside_group(_))
    }
  }
}

spec fn cents_in(entries: [Entry]) -> Int {
  entries.sum(entry => if entry.line is :row(_, amount, _) { amount.units } else { 0 })
}

spec fn cents_since_heading(entries: [Entry]) -> Int {
  last = entries.last() else return 0
  if last.place is :opens_group(_) { return cents_in([last]) }
  cents_since_heading(entries[..entries.size - 1]) + cents_in([last])
}

spec fn has_right_subtotals(entries: [Entry]) -> Bool {
  every at, entry in entries {
    if entry.line is :subtotal(sum) { sum.units == cents_since_heading(entries[..at + 1]) }
  }
}

spec fn has_right_total(entries: [Entry]) -> Bool {
  every at, entry in entries {
    if entry.line is :total(sum) { sum.units == cents_in(entries[..at]) }
  }
}

// Gives a group that has printed nothing a line to go under its heading.
fn close_group(edit entries: List<Entry>, edit place: Place) {
  if place is :opens_group(_) { entries.push(Entry { place, line: :no_entries }) }
  place = :outside_group
}

// A heading waits for its group's first entry.
spec fn held_back(place: Place) -> [Call] {
  if place is :opens_group(heading) { [:group(heading)] } else { [] }
}

pub fn of_steps(steps: [Step]) -> List<Entry> uses nothing {
  // Every heading, row, subtotal and total of the report is kept, in order, and none is added.
  claim calls_behind(all_lines(result)) == printing_calls(steps)

  // Each entry is in the group that's open, if any, and only a group's rows are indented.
  claim every at, entry in result { is_in_right_group(entry, result[..at]) }
  claim every entry in result { is_indented_if_grouped(entry) }
  claim marks_only_empty_groups(result)

  // A subtotal is the sum of the rows since the last heading, and the total of all the rows above
  // it.
  claim has_right_subtotals(result)
  claim has_right_total(result)

  var entries = List<Entry>(), place = Place.outside_group
  var subtotal: Money = 0, total: Money = 0
  for done, step in steps {
    invariant calls_behind(all_lines(entries)) + held_back(place) == printing_calls(steps[..done])
    invariant every at, entry in entries { is_in_right_group(entry, entries[..at]) }
    invariant every entry in entries { is_indented_if_grouped(entry) }
    invariant marks_only_empty_groups(entries)
    invariant has_right_subtotals(entries)
    invariant has_right_total(entries)
    invariant subtotal.units
      == if place is :opens_group(_) { 0 } else { cents_since_heading(entries) }
    invariant total.units == cents_in(entries)
    invariant match place {
      :outside_group => open_group(entries) is none
      :opens_group(_) => true
      :inside_group(heading) =>
        open_group(entries) == heading and entries[entries.size - 1].line is :row(_, _, _)
    }

    match step.call {
      :group(heading) => {
        close_group(edit entries, edit place)
        place = :opens_group(heading)
        subtotal = 0
      }
      :row(label, amount) => {
        entries.push(Entry { place, line: :row(label, amount, place is not :outside_group) })
        if place is :opens_group(heading) { place = :inside_group(heading) }
        subtotal += amount
        total += amount
      }
      :subtotal => {
        entries.push(Entry { place, line: :subtotal(subtotal) })
        place = :outside_group
      }
      :total => {
        close_group(edit entries, edit place)
        entries.push(Entry { place, line: :total(total) })
      }
      :begin(_) | :set_page_length(_) | :set_label_width(_) | :set_amount_width(_) => {}
      :set_negatives(_) | :new_page | :eject | :end | :reset(_) => {}
    }
  }

  close_group(edit entries, edit place)
  entries
}
