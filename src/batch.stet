// Reads a batch file. Each of its lines stands for one call to the old writer.
import ./columns { Label, Money, Negatives, Width }
import ./old_writer { Global }

// Six lines hold a title, its rule, both carried totals, a heading and one line under that.
pub type PageLength = Int where it >= 6

// The line position and the page number have no reset, since `end` clears them.
pub type Resettable = Global where it is not :line | :page

pub type Call =
  | set_page_length(PageLength)
  | set_label_width(Width)
  | set_amount_width(Width)
  | set_negatives(Negatives)
  | group(heading: Label)
  | row(label: Label, amount: Money)
  | subtotal
  | new_page
  | total
  | eject
  | end
  | reset(Resettable)

pub data Step { line_number: Size, call: Call }

// `line_number` is that of the `report` line, and the steps are the lines under it.
pub data Report { name: Text, title: Label, line_number: Size, steps: List<Step> }

pub table Problem | message: Str {
  unprintable     | "the line has a tab or another control character"
  unknown_word    | "expected report, a setting, group, row, subtotal, new-page, total, eject, end or reset"
  no_report       | "expected `report NAME TITLE` first"
  bad_name        | "a report needs a name, with no comma in it"
  repeated_name   | "another report has this name"
  bad_length      | "a page's length is a whole number, 6 or more"
  bad_width       | "a width is a whole number from 1 to 1000"
  bad_negatives   | "expected minus or brackets"
  no_heading      | "a group needs a heading"
  bad_amount      | "expected an amount with at most two decimal places, such as -12.50"
  bad_global      | "expected rw_page_length, rw_label_width, rw_amount_width, rw_negatives, rw_heading, rw_group_sum or rw_running_sum"
  extra_words     | "nothing may follow this word"
  out_of_order    | "a report has its settings, then groups and rows, then one total, then eject or end"
  under_reset     | "only another reset may follow a reset in its report"
  no_group        | "a subtotal needs an open group"
  too_large       | "the batch's amounts add up to more than the old writer can hold"
}

pub data InvalidLine { line_number: Size, problem: Problem }

// Returns the first word, and the rest without the spaces before it.
fn first_word(text: Str) -> (Str, Str) {
  (word, rest) = text.cut(' ')
  (word, (rest else "").trim_start())
}

fn parse_label(text: Str) -> Label { Label.of(text) else fail Problem.unprintable }

fn parse_width(text: Str) -> Width {
  number = text.parse_digits(10) else fail Problem.bad_width
  Width.of(number) else fail Problem.bad_width
}

fn has_only_digits(text: Str) -> Bool { text.bytes.all(byte => byte.is_digit()) }

// Money.read by itself would also take 1e3, and 1.000, which may be meant as a thousand.
fn parse_amount(text: Str) -> Money {
  unsigned = text.strip_prefix("-") else text.trim_prefix("+")
  (whole, after_point) = unsigned.cut('.')
  decimals = after_point else ""
  if not has_only_digits(whole) or not has_only_digits(decimals) or decimals.size > 2 {
    fail Problem.bad_amount
  }

  Money.read(text) else fail Problem.bad_amount
}

fn parse_global(text: Str) -> Resettable {
  global = Global.all.first_where(each => each.c_name == text) else fail Problem.bad_global
  Resettable.of(global) else fail Problem.bad_global
}

fn parse_call(word: Str, rest: Str) -> Call {
  match word {
    "page-length" => {
      number = rest.parse_digits(10) else fail Problem.bad_length
      :set_page_length(PageLength.of(number) else fail Problem.bad_length)
    }
    "label-width" => :set_label_width(parse_width(rest))
    "amount-width" => :set_amount_width(parse_width(rest))
    "negatives" => :set_negatives(Negatives.from_name(rest) else fail Problem.bad_negatives)
    "group" if rest.is_empty() => fail Problem.no_heading
    "group" => :group(parse_label(rest))
    "row" => {
      (amount, label) = first_word(rest)
      :row(parse_label(label), parse_amount(amount))
    }
    "subtotal" | "new-page" | "total" | "eject" | "end" if not rest.is_empty() => {
      fail Problem.extra_words
    }
    "subtotal" => :subtotal
    "new-page" => :new_page
    "total" => :total
    "eject" => :eject
    "end" => :end
    "reset" => :reset(parse_global(rest))
    else => fail Problem.unknown_word
  }
}

// The parts of a report, in the order that they come.
type Part = settings | body | total | ending | resets

table part_of(call: Call) -> Part {
  :set_page_length(_) or :set_negatives(_)    => :settings
  :set_label_width(_) or :set_amount_width(_) => :settings
  :group(_) or :row(_, _) or :subtotal        => :body
  :new_page                                   => :body
  :total                                      => :total
  :eject or :end                              => :ending
  :reset(_)                                   => :resets
}

fn Part.may_follow(self, earlier: Part) -> Bool {
  if self == earlier { self is :settings | :body | :resets } else { Int(self) > Int(earlier) }
}

spec fn has_open_group(steps: [Step]) -> Bool {
  last = steps.last() else return false
  match last.call {
    :group(_) => true
    :row(_, _) | :new_page => has_open_group(steps[..steps.size - 1])
    else => false
  }
}

spec fn has_no_loose_subtotal(steps: [Step]) -> Bool {
  every at, step in steps {
    if step.call is :subtotal { has_open_group(steps[..at]) }
  }
}

spec fn has_nothing_under_total(steps: [Step]) -> Bool {
  every at, step in steps {
    every later in at + 1..steps.size {
      if step.call is :total { steps[later].call is :eject | :end | :reset(_) }
    }
  }
}

type Parser {
  reports: List<Report> = [],
  names: Set<Text> = Set(),
  part: Part = :settings,
  is_in_group: Bool = false,

  // The old writer can carry a total from one report into the next, so the limit is on the whole
  // batch. Signs are ignored, which keeps every total in range in every order.
  cents_left: Int = Int.max_value(),
}
  claim every report in @reports { has_no_loose_subtotal(report.steps) }
  claim every report in @reports { has_nothing_under_total(report.steps) }
  claim if @part is :settings { not @is_in_group }
  claim if @reports.last() is some(report) and @part is :settings | :body {
    (not @is_in_group or has_open_group(report.steps))
      and every step in report.steps { step.call is not :total }
  }

fn Parser.begin_report(edit self, line_number: Size, text: Str) {
  (name, rest) = first_word(text)
  if name.is_empty() or name.has(',') { fail Problem.bad_name }
  if @names.has(name) { fail Problem.repeated_name }

  title = parse_label(if rest.is_empty() { name } else { rest })
  @names.add(name)
  @reports.push(Report { name, title, line_number, steps: [] })
  @part = :settings
  @is_in_group = false
}

fn Parser.add_step(edit self, take step: Step) {
  if @reports.is_empty() { fail Problem.no_report }

  part = part_of(step.call)
  if not part.may_follow(@part) {
    fail if @part is :resets { Problem.under_reset } else { Problem.out_of_order }
  }

  @part = part

  match step.call {
    :group(_) => @is_in_group = true
    :subtotal if not @is_in_group => fail Problem.no_group
    :subtotal => @is_in_group = false
    :row(_, amount) if not (-@cents_left <= amount.units <= @cents_left) => fail Problem.too_large
    :row(_, amount) => @cents_left -= amount.units.abs()
    else => {}
  }

  @reports[@reports.size - 1].steps.push(step)
}

// These don't end a line here, but an editor may show what follows as a line of its own.
fn has_hidden_line(line: Str) -> Bool {
  line.chars.any(char => char is '\r' | '\x0b' | '\x0c' | '\u{85}' | '\u{2028}' | '\u{2029}')
}

fn Parser.add_line(edit self, line_number: Size, line: Str) {
  if line.is_empty() or (line.starts_with("#") and not has_hidden_line(line)) { return }
  if not columns.is_printable(line) { fail Problem.unprintable }

  (word, rest) = first_word(line)
  if word == "report" {
    @begin_report(line_number, rest)
  } else {
    @add_step(Step { line_number, call: parse_call(word, rest) })
  }
}

pub fn parse(text: Str) -> List<Report> {
  // Only rows and new pages come between a subtotal and its group's heading, and the total leaves
  // no row out.
  claim if succeeds {
    every report in result {
      has_no_loose_subtotal(report.steps) and has_nothing_under_total(report.steps)
    }
  }

  var parser = Parser {}
  for index, line in text.lines() {
    line_number = index + 1
    parser.add_line(line_number, line.trim()) catch problem {
      fail InvalidLine { line_number, problem }
    }
  }

  take parser.reports
}
