// Follows a global's value back to the earlier calls that made it.
//
// The plain rule, in `behind_value`, blames the calls that set or moved the value since it was last
// cleared. A reset is one more call that clears it. The group's sum has a second rule, in
// `open_groups`, which also blames a group that was left open for later rows to fall into.
import ./batch { Call, Report, Step }
import ./old_writer { Counters, Global, Trace }

// The calls of one report that went into a global's value.
pub data Source { report: Text, steps: List<Step> }

// A call that replaces or clears a value hides everything that came before it.
type Effect = leaves | adds | replaces | clears

// A reset clears its own global, and the other calls clear what legacy/writer.h says they do.
fn clears(global: Global, call: Call) -> Bool {
  match call {
    :reset(reset) => global == reset
    :subtotal => global is :group_sum | :heading
    :total => global is :running_sum | :heading
    :new_page | :eject => global is :line
    :end => global is :line | :page
    else => false
  }
}

fn effect(global: Global, call: Call, before: Counters, after: Counters) -> Effect {
  if clears(global, call) { return :clears }

  match global {
    :page_length if call is :set_page_length(_) => :replaces
    :label_width if call is :set_label_width(_) => :replaces
    :amount_width if call is :set_amount_width(_) => :replaces
    :negatives if call is :set_negatives(_) => :replaces
    :heading if call is :group(_) => :replaces
    :line if after.page != before.page => :replaces
    :line if after.line != before.line => :adds
    :page if after.page != before.page => :adds
    :group_sum if after.group_sum != before.group_sum => :adds
    :running_sum if after.running_sum != before.running_sum => :adds
    else => :leaves
  }
}

// What one report put into a global's value. `position` is its place in the order that was run, and
// `steps` are places in the report.
data Contribution { position: Size, steps: List<Size> = [], starts_afresh: Bool = false }

fn contribution(global: Global, position: Size, report: Report, run: Trace) -> Contribution {
  var found = Contribution { position }, before = run.found.counters
  for at, step in report.steps {
    after = run.after_each_call[at]
    match effect(global, step.call, before, after) {
      :leaves => {}
      :adds => found.steps.push(at)
      :replaces => found = Contribution { position, steps: [at], starts_afresh: true }
      :clears => found = Contribution { position, starts_afresh: true }
    }

    before = after
  }

  found
}

// Returns the contributions that make up the value that these reports left, latest first.
fn behind_value(global: Global, reports: [Report], runs: [Trace]) -> List<Contribution> {
  var found = List<Contribution>()
  for position, run in reverse runs {
    // A value that's back where it started owes nothing to the calls before.
    left = run.left.value(global)
    if left == runs[0].found.value(global) { break }

    own = contribution(global, position, reports[position], run)
    if own.starts_afresh {
      found.push(own)
      break
    }

    // Amounts that cancel out only pass a value on.
    if left != run.found.value(global) { found.push(own) }
  }

  found
}

// Rows above a report's first heading move the subtotal only if an earlier report left a group
// open.
fn adds_to_earlier_group(report: Report, run: Trace) -> Bool {
  end = report.steps.find_where(step => step.call is :group(_)) else report.steps.size
  run.after_each_call[..end].last() is some(after)
    and after.group_sum != run.found.counters.group_sum
}

// Returns the `group` calls that let later reports' rows into the group's sum. `rows` are the
// contributions to that sum, latest first.
fn open_groups(rows: [Contribution], reports: [Report], runs: [Trace]) -> List<Contribution> {
  var groups = List<Contribution>()
  for added in rows {
    at = added.position
    if added.starts_afresh or not adds_to_earlier_group(reports[at], runs[at]) { continue }

    // A group can stay open through several reports, and is blamed once.
    if groups.last() is some(group) and group.position < at { continue }
    groups += behind_value(:heading, reports[..at], runs[..at])
  }

  groups
}

// Returns where the value that these reports left came from, earliest first. `runs` has a trace
// for each of them, from the start of the batch.
pub fn find(global: Global, reports: [Report], runs: [Trace]) -> List<Source> {
  var blamed = behind_value(global, reports, runs)
  if global is :group_sum { blamed += open_groups(blamed, reports, runs) }

  // A report may be blamed under both rules.
  blamed.sort_by(each => each.position)
  blamed.chunks_by(each => each.position).map(parts => {
    report = reports[parts[0].position]
    steps = parts.flat_map(part => part.steps).sorted().map(at => report.steps[at])
    Source { report: report.name, steps }
  })
}
