test numbered {
  "page", [2]             => "page 2"
  "page", [1, 2]          => "pages 1-2"
  "line", [1, 3, 4, 5, 9] => "lines 1, 3-5, 9"
}

fn quoted(expected: Text?, actual: Text?) -> Text {
  pages("bill", [Difference { number: 2, expected, actual }], "alone", "here")
}

test "the first line that differs is quoted" {
  expect quoted("a\nb\nc\n", "a\nx\ny\n")
    == "  bill, page 2\n    page 2, line 2, alone |b\n    page 2, line 2, here  |x\n"
  expect quoted("a\n", "a\nb\n").contains("line 2, alone |(end of page)\n")
  expect quoted("a\nb\n", "a\n").contains("line 2, here  |(end of page)\n")
  expect quoted("a\n", none).contains("line 1, here  |(no such page)\n")
}

test "a cause names each call by its C function and its line in the batch" {
  steps = batch.parse("report rent\nrow 1\ngroup G\nrow 2\nrow 3")[0].steps
  expect cause(:line, "6", [Source { report: "rent", steps }])
    == "    rw_line = 6\n      left by rent: rw_row at lines 2, 4-5; rw_group at line 3\n"
}

test c_function {
  :set_page_length(6)    => "rw_set_page_length"
  :set_label_width(1)    => "rw_set_label_width"
  :set_amount_width(1)   => "rw_set_amount_width"
  :set_negatives(:minus) => "rw_set_negatives"
  :subtotal              => "rw_subtotal"
  :total                 => "rw_total"
}
