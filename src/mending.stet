// Finds the reports of a batch that need mending, and says which others each of them spoils.
import ./batch { Report }
import ./changes
import ./edits { Edit }
import ./old_writer { Trace }

// `position` is the report's place in the batch.
data Mend { position: Size, edits: List<Edit> }

pub type Mending { reports: [Report], alone: List<Trace>, mends: List<Mend> }

pub fn Mending.new(reports: [Report]) -> Mending {
  alone = reports.map(report => old_writer.run([report])[0])
  var mends = List<Mend>()
  for position, run in alone {
    needed = edits.for_report(reports[position], run.left.differences(run.found))
    if not needed.is_empty() { mends.push(Mend { position, edits: needed }) }
  }

  Mending { reports, alone, mends }
}

pub fn Mending.is_needed(self) -> Bool { not @mends.is_empty() }

pub fn Mending.all_edits(self) -> List<Edit> { @mends.flat_map(mend => mend.edits) }

// Names the reports that have a changed page when they come right after this one, in batch order.
fn Mending.spoiled_by(self, position: Size) -> List<Text> {
  // A report is never run after itself, since its amounts might overflow if they counted twice.
  others = List.filled_by(@reports.size, at => at).filter(at => at != position)
  texts = old_writer.print_each_after(@alone[position].left, others.map(at => @reports[at]))
  var names = List<Text>()
  for at, other in others {
    if changes.differences(@alone[other].text, texts[at]).is_empty() { continue }
    names.push(@reports[other].name)
  }

  names
}

// Lists each report that needs mending, with its edits. The one that spoils the most comes first.
pub fn Mending.list(self) -> Text {
  var ranked = @mends.map(mend => (mend, @spoiled_by(mend.position)))
  ranked.sort_by(((mend, spoiled)) => (-spoiled.size, mend.position))

  var text = ""
  for (mend, spoiled) in ranked {
    names = if spoiled.is_empty() { "no other report" } else { spoiled.join(", ") }
    text.add("{@reports[mend.position].name} spoils {names}\n")
    for each in mend.edits { text.add("  {each.description()}\n") }
  }

  text + "Reports to mend: {@mends.size} of {@reports.size}\n"
}
