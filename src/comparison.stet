// Runs a batch in different orders through both writers, and compares each report with what the
// same writer prints for it alone.
import ./batch { Report }
import ./changes
import ./findings
import ./new_writer
import ./old_writer { Global, Trace }
import ./sources

// Positions in the batch.
pub type Order = List<Size>

// The pairs show every report that spoils another by itself. The whole batch, forward and
// backward, shows what builds up.
pub fn usual_orders(count: Size) -> List<Order> {
  var orders = List<Order>()
  for earlier in 0..count {
    for later in 0..count {
      if earlier != later { orders.push([earlier, later]) }
    }
  }

  as_written: Order = List.filled_by(count, at => at)
  if count > 2 { orders += [as_written, as_written.reversed()] }
  orders
}

// What each writer prints for a report when nothing comes before it.
data Alone { old_run: Trace, new_text: Text }

pub type Comparison {
  reports: [Report],
  alone: List<Alone>,
  order_count: Size = 0,
  old_page_count: Size = 0,
  new_page_count: Size = 0,

  // The globals to blame, by the spoiled report's name and then the earlier one's.
  spoiled: Map<(Text, Text), Set<Global>> = Map(),
}

pub fn Comparison.new(reports: [Report]) -> Comparison {
  alone = reports.map(report => {
    Alone { old_run: old_writer.run_alone(report), new_text: new_writer.print(report) }
  })

  Comparison { reports, alone }
}

fn section(title: Str, body: Str) -> Text {
  if body == "" { "" } else { "{title}\n{body}\n" }
}

// Describes where the two writers disagree with no earlier report to blame, as they do when the
// old one strands a heading.
pub fn Comparison.between_writers(self) -> Text {
  var text = ""
  for at, alone in @alone {
    differences = changes.differences(alone.old_run.text, alone.new_text)
    if differences.is_empty() { continue }
    text.add(findings.pages(@reports[at].name, differences, "old", "replacement"))
  }

  section("Printed alone, the writers differ", text)
}

// Describes the pages that changed in the old writer. Those with the same causes go together.
fn Comparison.try_old_writer(edit self, order: [Size]) -> Text {
  reports = order.map(position => @reports[position])
  runs = old_writer.run(reports)
  var text = ""
  for at, report in reports {
    changed = changes.find(report, @alone[order[at]].old_run, runs[at])
    @old_page_count += changed.size
    for globals, pages in changed.group_by(page => page.globals) {
      differences = pages.map(page => page.difference)
      text.add(findings.pages("old writer: {report.name}", differences, "alone", "here"))
      for global in globals {
        origins = sources.find(global, reports[..at], runs[..at])
        text.add(findings.cause(global, runs[at].found.value(global), origins))
        for source in origins {
          @spoiled.get_or_insert((report.name, source.report), Set()).add(global)
        }
      }
    }
  }

  text
}

fn Comparison.try_new_writer(edit self, order: [Size]) -> Text {
  var text = ""
  for position in order {
    report = @reports[position]
    differences = changes.differences(@alone[position].new_text, new_writer.print(report))
    if differences.is_empty() { continue }
    @new_page_count += differences.size
    text.add(findings.pages("replacement: {report.name}", differences, "alone", "here"))
  }

  text
}

// Runs one order through both writers, and describes the pages that changed, if any did.
pub fn Comparison.try_order(edit self, order: [Size]) -> Text {
  @order_count += 1
  names = order.map(position => @reports[position].name).join(",")
  old_findings = @try_old_writer(order)
  section("In the order {names}", old_findings + @try_new_writer(order))
}

pub fn Comparison.has_changes(self) -> Bool { @old_page_count + @new_page_count > 0 }

pub fn Comparison.summary(self) -> Text {
  var text = ""
  for entry in @spoiled.entry_list().sorted_by(each => each.key) {
    (later, earlier) = entry.key
    names = Global.all.filter(global => entry.value.has(global)).map(global => global.c_name)
    text.add("{later} is spoiled by {earlier}, through {names.join(", ")}\n")
  }

  text
    + "Pages changed in {@order_count.with_noun("order", "orders")}: "
    + "{@old_page_count} in the old writer, {@new_page_count} in the replacement\n"
}
