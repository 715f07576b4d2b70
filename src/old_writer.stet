// Runs the older C report writer, which is in legacy/. old_writer.c answers the port.
//
// package.stet gives each call a new process, so every run begins with the globals as the C source
// sets them, and no reset function has to know them all.
import ./batch { Call, Report }

pub port OldWriter {
  print(calls: [Call]) readonly within forever -> Text
}

// Prints the reports one after another, with one set of globals.
pub fn print(reports: [Report]) -> Text {
  calls = reports.flat_map(report => report.steps.map(step => step.call))
  :ok(text) = OldWriter.print(calls) else fail NoAnswer {}
  text
}
