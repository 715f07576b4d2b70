// Runs the older C report writer, which is in legacy/. old_writer.c answers the port.
//
// package.stet gives each call a new process, so every run begins with the globals as the C source
// sets them. Only the replays that share a call rely on Global to list them all.
import ./batch { Call, PageLength, Report }
import ./columns { Label, Money, Negatives, Width }

// The globals that can outlive a report. In C, each name begins with rw_.
pub type Global =
  | page_length
  | label_width
  | amount_width
  | negatives
  | heading
  | line
  | page
  | group_sum
  | running_sum

// The globals that change as a side effect of printing.
pub data Counters { line: Size, page: Size, group_sum: Money, running_sum: Money }

pub data Globals {
  page_length: PageLength,
  label_width: Width,
  amount_width: Width,
  negatives: Negatives,
  heading: Label?,
  counters: Counters,
}

// Different values have different texts, so this also serves to compare one global.
pub fn Globals.value(self, global: Global) -> Text {
  match global {
    :page_length => "{@page_length}"
    :label_width => "{@label_width}"
    :amount_width => "{@amount_width}"
    :negatives => @negatives.name
    :heading => if @heading is some(heading) { "\"{heading}\"" } else { "none" }
    :line => "{@counters.line}"
    :page => "{@counters.page}"
    :group_sum => "{@counters.group_sum}"
    :running_sum => "{@counters.running_sum}"
  }
}

pub fn Globals.differences(self, other: Globals) -> List<Global> {
  Global.all.filter(global => @value(global) != other.value(global))
}

// What one report did as part of a batch.
pub data Trace { text: Text, found: Globals, after_each_call: List<Counters>, left: Globals }

pub port OldWriter {
  run(reports: [List<Call>]) within forever -> List<Trace>

  // Makes the calls once for each set, in one process. Each time, that set's globals begin with
  // their values in `found`, and the others with their starting values. It leaves out the
  // remaining sets once it has printed about a megabyte.
  replay(calls: [Call], found: Globals, sets: [List<Global>]) within forever -> List<Text>
    guarded claim if result is :ok(texts) { min(1, sets.size) <= texts.size <= sets.size }

  // Replays each of the reports in one process, with the `restored` globals set from `found`.
  replay_each(reports: [List<Call>], found: Globals, restored: [Global]) within forever
    -> List<Text>
}

fn calls_of(report: Report) -> List<Call> { report.steps.map(step => step.call) }

// Runs the reports one after another, with one set of globals.
pub fn run(reports: [Report]) -> List<Trace> {
  :ok(traces) = OldWriter.run(reports.map(calls_of)) else fail NoAnswer {}
  traces
}

pub fn print(reports: [Report]) -> Text { run(reports).map(each => each.text).join("") }

// Prints a report as if earlier ones had left only one set of globals behind. It does so for the
// first set, and for as many of the next as fit in the same C call.
pub fn replay(report: Report, found: Globals, sets: [List<Global>]) -> List<Text> {
  :ok(texts) = OldWriter.replay(calls_of(report), found, sets) else fail NoAnswer {}
  texts
}

// Prints each report as if it came right after one that left these globals.
pub fn print_each_after(left: Globals, reports: [Report]) -> List<Text> {
  :ok(texts) = OldWriter.replay_each(reports.map(calls_of), left, Global.all) else fail NoAnswer {}
  texts
}
