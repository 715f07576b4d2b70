// Works out what a report says, before it's broken into pages.
import ./batch { Step }
import ./columns { Label, Line, Money }

pub type Place = outside_group | opens_group(heading: Label) | inside_group(heading: Label)

// A heading is never an entry by itself. It's part of its group's first entry, so a page break
// can't come between them.
pub data Entry { place: Place, line: Line }
  where line is :row(_, _, _) | :no_entries | :subtotal(_) | :total(_)

// The lines that an entry stands for.
pub spec fn lines_of(entry: Entry) -> [Line] {
  if entry.place is :opens_group(heading) { [:heading(heading), entry.line] } else { [entry.line] }
}

// Gives a group that has printed nothing a line to go under its heading.
fn close_group(edit entries: List<Entry>, edit place: Place) {
  if place is :opens_group(_) { entries.push(Entry { place, line: :no_entries }) }
  place = :outside_group
}

pub fn of_steps(steps: [Step]) -> List<Entry> {
  var entries = List<Entry>(), place = Place.outside_group
  var subtotal: Money = 0, total: Money = 0
  for step in steps {
    match step.call {
      :group(heading) => {
        close_group(edit entries, edit place)
        place = :opens_group(heading)
        subtotal = 0
      }
      :row(label, amount) => {
        entries.push(Entry { place, line: :row(label, amount, place is not :outside_group) })
        if place is :opens_group(heading) { place = :inside_group(heading) }
        subtotal += amount
        total += amount
      }
      :subtotal => {
        entries.push(Entry { place, line: :subtotal(subtotal) })
        place = :outside_group
      }
      :total => {
        close_group(edit entries, edit place)
        entries.push(Entry { place, line: :total(total) })
      }
      :begin(_) | :set_page_length(_) | :set_label_width(_) | :set_amount_width(_) => {}
      :set_negatives(_) | :eject | :end => {}
    }
  }

  close_group(edit entries, edit place)
  entries
}
