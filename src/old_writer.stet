// Runs the older C report writer, which is in legacy/. old_writer.c answers the port.
//
// package.stet gives each call a new process, so every run begins with the globals as the C source
// sets them. Only the replays that share a call rely on Global to list them all.
import ./batch { PageLength, Report }
import ./columns { Label, Money, Negatives, Width }

// The globals that can outlive a report. A batch and the findings call each by its name in C.
pub table Global | c_name: Str {
  page_length    | "rw_page_length"
  label_width    | "rw_label_width"
  amount_width   | "rw_amount_width"
  negatives      | "rw_negatives"
  heading        | "rw_heading"
  line           | "rw_line"
  page           | "rw_page"
  group_sum      | "rw_group_sum"
  running_sum    | "rw_running_sum"
}

// The globals that change as a side effect of printing.
pub data Counters { line: Size, page: Size, group_sum: Money, running_sum: Money }

pub data Globals {
  page_length: PageLength,
  label_width: Width,
  amount_width: Width,
  negatives: Negatives,
  heading: Label?,
  counters: Counters,
}

// Different values have different texts, so this also serves to compare one global.
pub fn Globals.value(self, global: Global) -> Text {
  match global {
    :page_length => "{@page_length}"
    :label_width => "{@label_width}"
    :amount_width => "{@amount_width}"
    :negatives => @negatives.name
    :heading => if @heading is some(heading) { "\"{heading}\"" } else { "none" }
    :line => "{@counters.line}"
    :page => "{@counters.page}"
    :group_sum => "{@counters.group_sum}"
    :running_sum => "{@counters.running_sum}"
  }
}

pub fn Globals.differing_globals(self, other: Globals) -> List<Global> {
  Global.all.filter(global => @value(global) != other.value(global))
}

// What one report did as part of a batch.
pub data Trace { text: Text, found: Globals, after_each_call: List<Counters>, left: Globals }

pub port OldWriter {
  run(reports: [Report]) within forever -> List<Trace>

  // Prints every report once for each set, in one process, and gives a list of texts for each set.
  // Before each report, it puts `all` the globals back to their starting values, and then gives
  // those in the set their values in `found`. It leaves out the remaining sets once it has printed
  // about a megabyte.
  replay(reports: [Report], found: Globals, sets: [List<Global>], all: [Global]) within forever
    -> List<List<Text>>
    require all == Global.all  // The C code has no list of them.
    guarded claim if result is :ok(by_set) {
      min(1, sets.size) <= by_set.size <= sets.size
        and by_set.all(texts => texts.size == reports.size)
    }
}

// Runs the reports one after another, with one set of globals.
pub fn run(reports: [Report]) -> List<Trace> {
  :ok(traces) = OldWriter.run(reports) else fail NoAnswer {}
  traces
}

// Runs a report with nothing before it.
pub fn run_alone(report: Report) -> Trace { run([report])[0] }

pub fn print(reports: [Report]) -> Text { run(reports).map(each => each.text).join("") }

// Prints each report as if earlier ones had left only one set of globals behind. It does so for the
// first set, and for as many of the next as fit in the same C call.
pub fn replay(reports: [Report], found: Globals, sets: [List<Global>]) -> List<List<Text>> {
  :ok(by_set) = OldWriter.replay(reports, found, sets, Global.all) else fail NoAnswer {}
  by_set
}
