const sample = """
  # A comment
  report rent Rent roll
  page-length 12
  label-width 20
  amount-width 9
  negatives brackets

  group Flat 1
    row -12.5   Refund,  with thanks
  subtotal
  total
  end
  report slip
  row 3
  eject
  """

test "every kind of line is read as its call" {
  [rent, slip] = parse(sample) else panic("the sample has two reports")
  expect rent.name == "rent" and rent.title == "Rent roll"
  expect rent.steps.map(step => step.call) == [
    :begin("Rent roll"),
    :set_page_length(12),
    :set_label_width(20),
    :set_amount_width(9),
    :set_negatives(:brackets),
    :group("Flat 1"),
    :row("Refund,  with thanks", -12.5),
    :subtotal,
    :total,
    :end,
  ]
  expect rent.steps.map(step => step.line_number) == [2, 3, 4, 5, 6, 8, 9, 10, 11, 12]
  expect slip.steps.map(step => step.call) == [:begin("slip"), :row("", 3), :eject]
}

// Returns the line that's refused, and why.
fn refusal(text: Str) -> (Int, Problem)? {
  _ = parse(text) catch e { return (e.line_number, e.problem) }
  none
}

test refusal {
  ""                                      => none
  "row 1 a"                               => (1, :no_report)
  "report"                                => (1, :bad_name)
  "report a,b"                            => (1, :bad_name)
  "report a\nreport a"                    => (2, :repeated_name)
  "report a\nrow 1 x\0y"                  => (2, :unprintable)
  "report a\ngroup x\x0cy"                => (2, :unprintable)
  "report a\nrows 1"                      => (2, :unknown_word)
  "report a\npage-length 5"               => (2, :bad_length)
  "report a\npage-length 6"               => none
  "report a\npage-length 99999999999999999999" => (2, :bad_length)
  "report a\nlabel-width 0"               => (2, :bad_width)
  "report a\namount-width 1001"           => (2, :bad_width)
  "report a\nnegatives red"               => (2, :bad_negatives)
  "report a\ngroup"                       => (2, :no_heading)
  "report a\nrow 1.005 x"                 => (2, :bad_amount)
  "report a\nrow x"                       => (2, :bad_amount)
  "report a\ntotal 5"                     => (2, :extra_words)
  "report a\nrow 1\npage-length 9"        => (3, :out_of_order)
  "report a\ntotal\nrow 1"                => (3, :out_of_order)
  "report a\ntotal\ntotal"                => (3, :out_of_order)
  "report a\neject\nend"                  => (3, :out_of_order)
  "report a\ngroup g\nsubtotal\nsubtotal" => (4, :no_group)
  "report a\ngroup g\nreport b\nsubtotal" => (4, :no_group)
  "report a\nrow 92233720368547758.07"    => none
  "report a\nrow -92233720368547758.07\nrow 0.01" => (3, :too_large)
  "report a\nrow 0.01\nreport b\nrow 92233720368547758.07" => (4, :too_large)
}
