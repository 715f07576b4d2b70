// The edits to a batch file that stop a report from leaving globals behind.
import ./batch { Report, Resettable, Step }
import ./old_writer { Global }

// An added line goes after the edit's line.
pub type Change = eject_to_end | add_end | add_reset(Resettable)
pub data Edit { line_number: Size, change: Change }

// No call may come under a reset, so a new `end` goes above the report's resets.
fn end_edit(report: Report) -> Edit {
  last = report.steps.last_where(step => step.call is not :reset(_))
    else return Edit { line_number: report.line_number, change: :add_end }
  Edit {
    line_number: last.line_number,
    change: if last.call is :eject { :eject_to_end } else { :add_end },
  }
}

spec fn clears(change: Change, global: Global) -> Bool {
  if change is :add_reset(reset) { reset == global } else { global is :line | :page }
}

// An `end` replaces an `eject` or goes between the other calls and the resets. A reset goes last.
spec fn fits_at(planned: Edit, steps: [Step], at: Int) -> Bool {
  0 <= at < steps.size and planned.line_number == steps[at].line_number and match planned.change {
    :eject_to_end => steps[at].call is :eject
    :add_end => steps[at].call is not :eject | :reset(_)
      and every later in at + 1..steps.size { steps[later].call is :reset(_) }
    :add_reset(_) => at == steps.size - 1
  }
}

// With no step to follow, an edit goes right under the `report` line.
spec fn fits_at_top(planned: Edit, report: Report) -> Bool {
  planned.line_number == report.line_number and match planned.change {
    :eject_to_end => false
    :add_end => every step in report.steps { step.call is :reset(_) }
    :add_reset(_) => report.steps.is_empty()
  }
}

// `leftovers` are the globals that the report leaves behind when it's printed alone.
pub fn for_report(report: Report, leftovers: [Global]) -> List<Edit> {
  // Each leftover has an edit that clears it, and no edit is for anything else.
  claim every global in leftovers {
    any planned in result { clears(planned.change, global) }
  }

  claim every planned in result {
    any global in leftovers { clears(planned.change, global) }
  }

  // Only the first edit can give an `end`, so it never goes under an added reset.
  claim every at in 1..result.size { result[at].change is :add_reset(_) }
  claim every planned in result {
    fits_at_top(planned, report)
      or any at in 0..report.steps.size { fits_at(planned, report.steps, at) }
  }

  last_line = report.steps.last()?.line_number else report.line_number
  var edits = List<Edit>()
  if leftovers.has(:line) or leftovers.has(:page) { edits.push(end_edit(report)) }
  for global in leftovers {
    resettable = Resettable.of(global) else continue
    edits.push(Edit { line_number: last_line, change: :add_reset(resettable) })
  }

  edits
}

// Returns none for the one change that adds no line, which turns an `eject` into an `end`.
fn Change.added_line(self) -> Text? {
  match self {
    :eject_to_end => none
    :add_end => "end"
    :add_reset(global) => "reset {global.c_name}"
  }
}

pub fn Edit.description(self) -> Text {
  added = @change.added_line() else return "line {@line_number}: change eject to end"
  "after line {@line_number}: add {added}"
}

// Returns the line with its changes made, and any new lines under it. `line` has its own ending.
fn edited_line(line: Str, changes: [Change], ending: Str) -> Text {
  var text = copy line
  for change in changes {
    text = if change.added_line() is some(added) {
      with_line_added(text, added, ending)
    } else {
      text.replace("eject", "end")
    }
  }

  text
}

// Only the batch's last line can have no ending.
fn with_line_added(text: Str, line: Str, ending: Str) -> Text {
  "{text}{if text.ends_with("\n") { "" } else { ending }}{line}{ending}"
}

// Makes the edits in a batch file's text, and keeps every other byte.
pub fn apply(text: Str, edits: [Edit]) -> Text {
  lines = text.split_inclusive('\n')
  ending = if lines.first() is some(first) and first.ends_with("\r\n") { "\r\n" } else { "\n" }
  by_line = edits.group_by(each => each.line_number)
  var edited = ""
  for index, line in lines {
    if by_line.get(index + 1) is some(here) {
      edited.add(edited_line(line, here.map(each => each.change), ending))
    } else {
      edited.add(line)
    }
  }

  edited
}
