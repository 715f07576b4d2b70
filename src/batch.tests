import ./new_writer

const sample = """
  # A comment
  report rent Rent roll
  page-length 12
  label-width 20
  amount-width 9
  negatives brackets

  group Flat 1
    row -12.5   Refund,  with thanks
  subtotal
  total
  end
  report slip
  row 3
  eject
  reset rw_running_sum
  """

test "every kind of line is read as its call" {
  [rent, slip] = parse(sample) else panic("the sample has two reports")
  expect rent.name == "rent" and rent.title == "Rent roll" and rent.line_number == 2
  expect rent.steps.map(step => step.call) == [
    :set_page_length(12),
    :set_label_width(20),
    :set_amount_width(9),
    :set_negatives(:brackets),
    :group("Flat 1"),
    :row("Refund,  with thanks", -12.5),
    :subtotal,
    :total,
    :end,
  ]
  expect rent.steps.map(step => step.line_number) == [3, 4, 5, 6, 8, 9, 10, 11, 12]
  expect slip.title == "slip"
  expect slip.steps.map(step => step.call) == [:row("", 3), :eject, :reset(:running_sum)]
}

// Returns the line that's refused, and why.
fn refusal(text: Str) -> (Int, Problem)? {
  _ = parse(text) catch e { return (e.line_number, e.problem) }
  none
}

test refusal {
  ""                                      => none
  "row 1 a"                               => (1, :no_report)
  "report"                                => (1, :bad_name)
  "report a,b"                            => (1, :bad_name)
  "report a\nreport a"                    => (2, :repeated_name)
  "report a\nrow 1 x\0y"                  => (2, :unprintable)
  "report a\ngroup x\x0cy"                => (2, :unprintable)
  "report a\nrows 1"                      => (2, :unknown_word)
  "report a\npage-length 5"               => (2, :bad_length)
  "report a\npage-length 6"               => none
  "report a\npage-length 99999999999999999999" => (2, :bad_length)
  "report a\nlabel-width 0"               => (2, :bad_width)
  "report a\nlabel-width wide"            => (2, :bad_width)
  "report a\namount-width 1001"           => (2, :bad_width)
  "report a\nnegatives red"               => (2, :bad_negatives)
  "report a\ngroup"                       => (2, :no_heading)
  "report a\nrow 1.005 x"                 => (2, :bad_amount)
  "report a\nrow x"                       => (2, :bad_amount)
  "report a\ntotal 5"                     => (2, :extra_words)
  "report a\nrow 1\npage-length 9"        => (3, :out_of_order)
  "report a\ntotal\nrow 1"                => (3, :out_of_order)
  "report a\ntotal\ntotal"                => (3, :out_of_order)
  "report a\neject\nend"                  => (3, :out_of_order)
  "report a\ngroup g\nsubtotal\nsubtotal" => (4, :no_group)
  "report a\ngroup g\nreport b\nsubtotal" => (4, :no_group)
  "report a\nrow 92233720368547758.07"    => none
  "report a\nrow -92233720368547758.07\nrow 0.01" => (3, :too_large)
  "report a\nrow 0.01\nreport b\nrow 92233720368547758.07" => (4, :too_large)
}

fn source_of(call: Call) -> Text {
  match call {
    :set_page_length(length) => "page-length {length}"
    :set_label_width(width) => "label-width {width}"
    :set_amount_width(width) => "amount-width {width}"
    :set_negatives(negatives) => "negatives {negatives.name}"
    :group(heading) => "group {heading}"
    :row(label, amount) => "row {amount} {label}"
    :subtotal => "subtotal"
    :new_page => "new-page"
    :total => "total"
    :eject => "eject"
    :end => "end"
    :reset(global) => "reset rw_{global.name}"
  }
}

// The brackets keep spaces off the label's ends, where a batch file has no way to write them.
fn label_from(text: Str) -> Label {
  var label = "<"
  for char in text.chars {
    if not char.is_unsafe_to_print() { label.push_char(char) }
  }

  label + ">"
}

// The proofs begin at the parsed report, so they wouldn't notice a line that was lost or misread.
test "a report that's written out reads back as the same calls, each on its own line" (
  title: Text,
  settings: (PageLength, Width, Width, Negatives),
  groups: List<(Text, List<(Text, i32)>, Bool, Bool)>,
  resets: List<Resettable>,
) {
  var calls: List<Call> = [
    :set_page_length(settings.0),
    :set_label_width(settings.1),
    :set_amount_width(settings.2),
    :set_negatives(settings.3),
  ]
  for (heading, rows, has_new_page, has_subtotal) in groups {
    calls.push(:group(label_from(heading)))
    for (label, cents) in rows { calls.push(:row(label_from(label), Money.units(cents))) }
    if has_new_page { calls.push(:new_page) }
    if has_subtotal { calls.push(:subtotal) }
  }

  calls += [:total, :end]
  for global in resets { calls.push(:reset(global)) }
  text = "report a {label_from(title)}\n" + calls.map(source_of).join("\n")
  [report] = parse(text) else panic("there's one report")
  expect report.title == label_from(title) and report.line_number == 1
  expect report.steps
    == List.filled_by(calls.size, at => Step { line_number: at + 2, call: calls[at] })
}

test "an amount may have a plus sign, a bare point or spare zeros" {
  amount = each("10", "+10", "10.", "10.0", "010.00")
  expect parse("report a\nrow {amount}")[0].steps[0].call == :row("", 10)
}

// Reads a word as README.md says that an amount is spelled, a character at a time.
fn cents_spelled_by(word: Str) -> i128? {
  var number: i128 = 0, has_digit = false, places: Int? = none
  for at, byte in word.bytes {
    match byte {
      '+' | '-' if at == 0 => {}
      '.' if places is none => places = 0
      '0'..='9' if places != 2 => {
        number = number * 10 + i128(byte - '0')
        has_digit = true
        places = places.map(count => count + 1)
      }
      else => return none
    }
  }

  if not has_digit { return none }
  for _ in (places else 0)..2 { number *= 10 }
  if word.starts_with("-") { -number } else { number }
}

fn is_read_as_spelled(word: Str) -> Bool {
  text = "report a\nrow {word} 5 x"
  cents = cents_spelled_by(word) else return refusal(text) == (2, :bad_amount)
  parse(text)[0].steps[0].call == :row("5 x", Money.units(Int(cents)))
}

test "every short word is read at just the value that it spells, or refused if it's no amount" {
  var words: List<Text> = [""]
  for _ in 0..5 {
    words = words.flat_map(word => "07.+-e,_".char_list().map(char => "{word}{char}"))
    expect words.filter(word => not is_read_as_spelled(word)) == []
  }
}

type Digit = Int where 0 <= it <= 9

data Numeral { zeros: u8, whole: u64, decimals: List<Digit> } where decimals.size <= 4

test "a long amount is printed by both writers at just its value, or is refused" (
  numeral: Numeral,
) {
  word = "{each("", "+", "-")}{"0".repeat(numeral.zeros)}{numeral.whole}."
    + numeral.decimals.map(digit => "{digit}").join("")
  text = "report a\nrow {word} x"
  if cents_spelled_by(word) is some(cents) and max(cents, -cents) <= Int.max_value() {
    size = Int(cents).abs()
    shown =
      "{if cents < 0 { "-" } else { "" }}{(size / 100).with_commas()}.{(size % 100).zero_pad(2)}"
    reports = parse(text)
    for printed in [old_writer.print(reports), new_writer.print(reports[0])] {
      expect printed.lines()[2].words().list() == ["x", shown]
    }
  } else {
    expect refusal(text) is some((2, _))
  }
}

test "a batch whose lines end with a bare CR isn't taken for one long comment" {
  expect refusal("# Month end\rreport a\rrow 1\rtotal\r") == (1, :unprintable)
}

// These are all of Unicode's line endings. An editor may show a new line after any of them.
test "no line is lost, however the one above it ends" {
  ending = each("\n", "\r\n", "\r", "\x0b", "\x0c", "\u{85}", "\u{2028}", "\u{2029}")
  above = each("# A comment", "#\twith a tab", "report b", "label-width 9", "group G", "row 1 x")
  text = "report a\n{above}{ending}row 5 Rent"
  if ending.ends_with("\n") {
    expect parse(text).flat_map(report => report.steps).last()?.call == :row("Rent", 5)
  } else {
    expect refusal(text) == (2, :unprintable)
  }
}

test "a reset names one of the seven globals that `end` doesn't clear" {
  name = each("", "rw_", "heading", "rw_line", "rw_page", "rw_title", "RW_HEADING", "rw_heading x")
  expect refusal("report a\nreset {name}") == (2, :bad_global)
}

test "resets may follow any call, in any number and order" {
  above = each("", "page-length 9", "group G", "row 1", "new-page", "total", "eject", "end")
  resets = "reset rw_heading\nreset  rw_negatives\nreset rw_heading"
  expect refusal("report a\n{above}\n{resets}\nreport b\nrow 1") is none
  expect refusal(resets) == (1, :no_report)
}

test "no other call may come under a reset" {
  under = each("page-length 9", "group H", "row 1", "subtotal", "new-page", "total", "eject", "end")
  expect refusal("report a\ngroup G\nreset rw_negatives\n{under}") == (4, :under_reset)
}

test "new-page may come anywhere in the body, and neither opens nor closes a group" {
  body = ["", "row 1", "group G", "row 2", "subtotal", "group H", "subtotal", "total"]
  expect refusal("report a\npage-length 9\n" + body.join("\nnew-page\nnew-page\n")) is none
  expect refusal("report a\nnew-page\nsubtotal") == (3, :no_group)
  expect refusal("report a\ngroup G\nsubtotal\nnew-page\nsubtotal") == (5, :no_group)
}

test "new-page is refused outside the body, or with more on its line" {
  setting = each("page-length 9", "label-width 9", "amount-width 9", "negatives minus")
  expect refusal("report a\nnew-page\n{setting}") == (3, :out_of_order)
  expect refusal("report a\n{each("total", "eject", "end")}\nnew-page") == (3, :out_of_order)
  expect refusal("new-page") == (1, :no_report)
  expect refusal("report a\nnew-page 2") == (2, :extra_words)
}
