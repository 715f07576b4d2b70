// reports print BATCH [--old] [--order NAMES]
// reports compare BATCH [--order NAMES]...
// reports mend BATCH [--edited]
import cli
import io
import system
import ./batch { Report }
import ./columns { Columns }
import ./comparison { Comparison, Order }
import ./crashes
import ./edits
import ./mending { Mending }
import ./new_writer
import ./old_writer { OldWriter }

// Prints batches of reports, and finds which report spoils another in the old C writer.
data Options { command: Command }

type Command =
  // print the reports
  | print(batch: cli.File, PrintOptions)
  // name the earlier calls behind each changed page
  | compare(batch: cli.File, CompareOptions)
  // say what to mend in each report that leaves a global behind
  | mend(batch: cli.File, MendOptions)

data PrintOptions {
  use_old_writer: Bool,  // use the old C writer, with its faults
  order: Text?,          // print just these reports, in this order, as in rent,statement
}

data CompareOptions {
  orders: List<Text>,  // try this order, in place of every pair and the whole batch both ways
}

data MendOptions {
  prints_batch: Bool,  // print the whole batch with the edits made, in place of the list
}

Options is cli.Cli { command as "COMMAND" }
PrintOptions is cli.Cli { use_old_writer as "--old", order as "--order NAMES" }
CompareOptions is cli.Cli { orders as "--order NAMES" }
MendOptions is cli.Cli { prints_batch as "--edited" }

data Failure { exit_code: u8, message: Text }

fn bad_input(take message: Text) -> Failure { Failure { exit_code: 2, message } }

fn read_text(file: cli.File) -> Text {
  io.read_text(file.path()) catch e { fail bad_input(e.unquoted()) }
}

fn parse_batch(file: cli.File, text: Str) -> List<Report> {
  reports = batch.parse(text) catch e {
    fail bad_input("{file}:{e.line_number}: {e.problem.message}")
  }

  if reports.is_empty() { fail bad_input("{file}: the batch has no reports") }
  reports
}

fn read_batch(file: cli.File) -> List<Report> { parse_batch(file, read_text(file)) }

// Returns the positions in the batch of the reports that an --order names.
fn read_order(reports: [Report], names: Str) -> Order {
  var order = List<Size>()
  for name in names.split(',') {
    position = reports.find_where(report => report.name == name)
      else fail bad_input("--order: there's no report named \"{name}\"")
    if order.has(position) { fail bad_input("--order: {name} is named twice") }
    order.push(position)
  }

  order
}

fn write(text: Str) {
  io.write_stdout(text) catch e {
    fail Failure { exit_code: 3, message: "the output is incomplete: {e}" }
  }
}

fn print(file: cli.File, options: PrintOptions) -> u8 {
  var reports = read_batch(file)
  if options.order is some(names) { reports = read_order(reports, names).map(at => reports[at]) }

  if options.use_old_writer {
    write(old_writer.print(reports))
  } else {
    for report in reports { write(new_writer.print(report)) }
  }

  0
}

fn compare(file: cli.File, options: CompareOptions) -> u8 {
  reports = read_batch(file)
  orders = if options.orders.is_empty() {
    comparison.usual_orders(reports.size)
  } else {
    options.orders.map(names => read_order(reports, names))
  }

  var results = Comparison(reports)
  write(results.between_writers())
  for order in orders { write(results.try_order(order)) }
  write(results.summary())
  if results.has_changes() { 1 } else { 0 }
}

fn mend(file: cli.File, options: MendOptions) -> u8 {
  text = read_text(file)
  reports = parse_batch(file, text)
  mending = Mending(reports)
  if options.prints_batch {
    write(edits.apply(text, mending.all_edits()))
    return 0
  }

  write(mending.list())
  if mending.is_needed() { 1 } else { 0 }
}

fn run(command: Command) -> u8 {
  // No command ends with exit code 0 or 1 unless it has read a batch that has a report.
  claim if succeeds {
    last batch.parse(_) returned reports and not reports.is_empty()
  }

  with Columns, OldWriter = crashes.Contained {} {
    match command {
      :print(file, options) => print(file, options)
      :compare(file, options) => compare(file, options)
      :mend(file, options) => mend(file, options)
    }
  }
}

fn main() -> u8 {
  options = cli.read<Options>("reports", reject_repeats: true) catch e {
    // Only print's --order can be refused as a repeat, since flags and lists may be repeated.
    advice = cli.invalid("reports", "give --order once, and join the names with commas")
    return cli.report(if e.reason is :repeated { advice } else { e })
  }

  run(options.command) catch e {
    match e {
      Failure(f) => io.report(f.exit_code, "reports: {system.unquoted_line(f.message)}")
      NoAnswer(_) => io.report(4, "reports: the C code didn't answer")
    }
  }
}
