// Follows a global's value back to the earlier calls that made it.
import ./batch { Call, Report, Step }
import ./old_writer { Counters, Global, Trace }

// The calls of one report that went into a global's value.
pub data Source { report: Text, steps: List<Step> }

// A call that replaces or clears a value hides everything that came before it.
type Effect = leaves | adds | replaces | clears

fn effect(global: Global, call: Call, before: Counters, after: Counters) -> Effect {
  match global {
    :page_length if call is :set_page_length(_) => :replaces
    :label_width if call is :set_label_width(_) => :replaces
    :amount_width if call is :set_amount_width(_) => :replaces
    :negatives if call is :set_negatives(_) => :replaces
    :heading if call is :group(_) => :replaces
    :line if after.page != before.page => :replaces
    :line if after.line != before.line => :adds
    :page if after.page != before.page => :adds
    :group_sum if call is :subtotal => :clears
    :group_sum if after.group_sum != before.group_sum => :adds
    :running_sum if call is :total => :clears
    :running_sum if after.running_sum != before.running_sum => :adds
    else => :leaves
  }
}

data Contribution { steps: List<Step> = [], starts_afresh: Bool = false }

fn contribution(global: Global, report: Report, run: Trace) -> Contribution {
  var found = Contribution {}, before = run.found.counters
  for at, step in report.steps {
    after = run.after_each_call[at]
    match effect(global, step.call, before, after) {
      :leaves => {}
      :adds => found.steps.push(step)
      :replaces => found = Contribution { steps: [step], starts_afresh: true }
      :clears => found = Contribution { starts_afresh: true }
    }

    before = after
  }

  found
}

// Rows above a report's first heading move the subtotal only if an earlier report left a group
// open.
fn adds_to_earlier_group(report: Report, run: Trace) -> Bool {
  end = report.steps.find_where(step => step.call is :group(_)) else report.steps.size
  run.after_each_call[..end].last() is some(after)
    and after.group_sum != run.found.counters.group_sum
}

// Returns where the value that these reports left came from, earliest first. `runs` has a trace
// for each of them, from the start of the batch.
pub fn find(global: Global, reports: [Report], runs: [Trace]) -> List<Source> {
  var sources = List<Source>(), seeks_value = true, seeks_open_group = false
  for at, run in reverse runs {
    // Resets come last in their report, so this also stops the search at one.
    left = run.left.value(global)
    if left == runs[0].found.value(global) { seeks_value = false }
    if not (seeks_value or seeks_open_group) { break }

    report = reports[at]
    var steps = List<Step>()
    if seeks_open_group {
      steps = contribution(:heading, report, run).steps
      seeks_open_group = steps.is_empty()
    }

    if seeks_value {
      own = contribution(global, report, run)
      if own.starts_afresh {
        steps += own.steps
        seeks_value = false
      } else if left != run.found.value(global) {  // Amounts that cancel out only pass a value on.
        steps += own.steps
        if global is :group_sum and adds_to_earlier_group(report, run) { seeks_open_group = true }
      }
    }

    steps.sort_by(step => step.line_number)
    if not steps.is_empty() { sources.push(Source { report: report.name, steps }) }
  }

  sources.reversed()
}
