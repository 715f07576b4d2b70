// The replacement: page breaks from pages.stet, and columns from the old C formatter.
import ./batch { PageLength, Report }
import ./columns { Columns, Style }
import ./entries
import ./pages

data Settings { page_length: PageLength = 60, style: Style = Style {} }

fn settings_of(report: Report) -> Settings {
  var settings = Settings {}
  for step in report.steps {
    match step.call {
      :set_page_length(length) => settings.page_length = length
      :set_label_width(width) => settings.style.label_width = width
      :set_amount_width(width) => settings.style.amount_width = width
      :set_negatives(negatives) => settings.style.negatives = negatives
      :begin(_) | :group(_) | :row(_, _) | :subtotal | :total | :eject | :end => {}
    }
  }

  settings
}

pub fn print(report: Report) -> Text {
  settings = settings_of(report)
  laid_out = pages.lay_out(report.title, entries.of_steps(report.steps), settings.page_length)
  :ok(text) = Columns.format(settings.style, laid_out) else fail NoAnswer {}
  text
}
