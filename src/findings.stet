// Puts what a comparison found into words.
import ./batch { Call }
import ./changes { Difference }
import ./old_writer { Global }
import ./sources { Source }

table c_function(call: Call) -> Str {
  :set_page_length(_)  => "rw_set_page_length"
  :set_label_width(_)  => "rw_set_label_width"
  :set_amount_width(_) => "rw_set_amount_width"
  :set_negatives(_)    => "rw_set_negatives"
  :group(_)            => "rw_group"
  :row(_, _)           => "rw_row"
  :subtotal            => "rw_subtotal"
  :total               => "rw_total"
  :new_page or :eject  => "rw_eject"
  :end                 => "rw_end"
  :reset(_)            => "reset"
}

// Lists rising numbers, as in "page 2" or "pages 1-3, 7".
fn numbered(noun: Str, numbers: [Size]) -> Text {
  var ranges = List<Text>(), start = 0
  for at, number in numbers {
    if numbers.get(at + 1) == number + 1 { continue }
    ranges.push(if start == at { "{number}" } else { "{numbers[start]}-{number}" })
    start = at + 1
  }

  "{noun}{if numbers.size == 1 { "" } else { "s" }} {ranges.join(", ")}"
}

fn lines_of(page: Text?) -> List<Str> {
  if page is some(text) { text.lines() } else { ["(no such page)"] }
}

// Lists the pages that differ, and quotes both versions of the first line that does.
pub fn pages(
  subject: Str,
  differences: [Difference],
  expected_name: Str,
  actual_name: Str,
) -> Text {
  require not differences.is_empty()

  first = differences[0]
  expected = lines_of(first.expected)
  actual = lines_of(first.actual)
  var at = 0
  while at < expected.size and expected.get(at) == actual.get(at) { at += 1 }

  width = max(expected_name.size, actual_name.size)
  place = "page {first.number}, line {at + 1}"
  "  {subject}, {numbered("page", differences.map(page => page.number))}\n"
    + "    {place}, {expected_name.pad_end(width)} |{expected.get(at) else "(end of page)"}\n"
    + "    {place}, {actual_name.pad_end(width)} |{actual.get(at) else "(end of page)"}\n"
}

pub fn cause(global: Global, value: Str, origins: [Source]) -> Text {
  var text = "    {global.c_name} = {value}\n"
  for source in origins {
    calls = source.steps.group_by(step => c_function(step.call)).map((function, steps) => {
      "{function} at {numbered("line", steps.map(step => step.line_number))}"
    })

    text.add("      left by {source.report}: {calls.join("; ")}\n")
  }

  text
}
