// The replacement: page breaks from pages.stet, and columns from the old C formatter.
import ./batch { PageLength, Report, Step }
import ./columns { Columns, Negatives, Style, Width }
import ./entries
import ./pages

data Settings { page_length: PageLength = 60, style: Style = Style {} }

// Each of these is what the report last set, or else the default.
spec fn page_length_in(steps: [Step]) -> PageLength {
  last = steps.last() else return 60
  if last.call is :set_page_length(length) {
    length
  } else {
    page_length_in(steps[..steps.size - 1])
  }
}

spec fn label_width_in(steps: [Step]) -> Width? {
  last = try steps.last()
  if last.call is :set_label_width(width) { width } else { label_width_in(steps[..steps.size - 1]) }
}

spec fn amount_width_in(steps: [Step]) -> Width? {
  last = try steps.last()
  if last.call is :set_amount_width(width) {
    width
  } else {
    amount_width_in(steps[..steps.size - 1])
  }
}

spec fn negatives_in(steps: [Step]) -> Negatives? {
  last = try steps.last()
  if last.call is :set_negatives(style) { style } else { negatives_in(steps[..steps.size - 1]) }
}

spec fn is_style_of(style: Style, steps: [Step]) -> Bool {
  style.label_width == label_width_in(steps)
    and style.amount_width == amount_width_in(steps)
    and style.negatives == negatives_in(steps)
}

fn settings_of(report: Report) -> Settings {
  claim result.page_length == page_length_in(report.steps)
  claim is_style_of(result.style, report.steps)

  var settings = Settings {}
  for step in report.steps {
    match step.call {
      :set_page_length(length) => settings.page_length = length
      :set_label_width(width) => settings.style.label_width = width
      :set_amount_width(width) => settings.style.amount_width = width
      :set_negatives(negatives) => settings.style.negatives = negatives
      :group(_) | :row(_, _) | :subtotal | :new_page | :total => {}
      :eject | :end | :reset(_) => {}
    }
  }

  settings
}

pub fn print(report: Report) -> Text uses Columns {
  // The formatter gets this report's own pages and settings, so no earlier report can change them.
  claim before Columns.format(_, sent) {
    sent
      == pages.lay_out(report.title, entries.of_steps(report.steps), page_length_in(report.steps))
  }

  claim before Columns.format(style, _) { is_style_of(style, report.steps) }

  // Those pages have every heading, row, subtotal and total that the report asked for, in order.
  claim before Columns.format(_, sent) {
    entries.calls_behind(pages.body_on(sent)) == entries.printing_calls(report.steps)
  }

  // The text is the formatter's one answer, unchanged. What the formatter does is only tested.
  claim Columns.format.calls.size == 1
  claim every Columns.format(_, _) returned answer {
    if answer is :ok(text) { succeeds and result == text } else { fails }
  }

  settings = settings_of(report)
  laid_out = pages.lay_out(report.title, entries.of_steps(report.steps), settings.page_length)
  :ok(text) = Columns.format(settings.style, laid_out) else fail NoAnswer {}
  text
}
