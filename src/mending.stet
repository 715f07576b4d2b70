// Finds the reports of a batch that need mending, and says which others each of them spoils.
import ./batch { Report }
import ./changes
import ./edits { Edit }
import ./old_writer { Global, Globals, Trace }

// `position` is the report's place in the batch.
data Mend { position: Size, edits: List<Edit> }

pub type Mending { reports: [Report], alone: List<Trace>, mends: List<Mend> }

pub fn Mending.new(reports: [Report]) -> Mending {
  alone = reports.map(old_writer.run_alone)
  var mends = List<Mend>()
  for position, run in alone {
    needed = edits.for_report(reports[position], run.left.differing_globals(run.found))
    if not needed.is_empty() { mends.push(Mend { position, edits: needed }) }
  }

  Mending { reports, alone, mends }
}

pub fn Mending.is_needed(self) -> Bool { not @mends.is_empty() }

pub fn Mending.all_edits(self) -> List<Edit> { @mends.flat_map(mend => mend.edits) }

// Returns the positions of the reports that have a changed page when they come right after one of
// the `alike`, each of which leaves these globals.
fn Mending.spoiled_by(self, left: Globals, alike: [Mend]) -> List<Size> {
  // A report that alone leaves these values is left out. It never comes after itself, and its
  // amounts might overflow if they counted twice.
  var others = List.filled_by(@reports.size, at => at)
  if alike is [only] { others.remove(only.position) }

  texts = old_writer.replay(others.map(at => @reports[at]), left, [Global.all])[0]
  var spoiled = List<Size>()
  for at, other in others {
    if changes.differences(@alone[other].text, texts[at]).is_empty() { continue }
    spoiled.push(other)
  }

  spoiled
}

// Lists each report that needs mending, with its edits. The one that spoils the most comes first.
pub fn Mending.list(self) -> Text {
  var ranked = List<(Mend, List<Text>)>()
  for left, alike in @mends.group_by(mend => @alone[mend.position].left) {
    spoiled = @spoiled_by(left, alike)
    for mend in alike {
      ranked.push((mend, spoiled.filter(at => at != mend.position).map(at => @reports[at].name)))
    }
  }

  ranked.sort_by(((mend, spoiled)) => (-spoiled.size, mend.position))

  var text = ""
  for (mend, spoiled) in ranked {
    names = if spoiled.is_empty() { "no other report" } else { spoiled.join(", ") }
    text.add("{@reports[mend.position].name} spoils {names}\n")
    for each in mend.edits { text.add("  {each.description()}\n") }
  }

  text + "Reports to mend: {@mends.size} of {@reports.size}\n"
}
