import ./columns { Columns }

test "the usual orders are every pair, and the whole batch both ways" {
  expect usual_orders(each(0, 1)).is_empty()
  expect "{usual_orders(2)}" == "[[0, 1], [1, 0]]"
  expect "{usual_orders(3)}"
    == "[[0, 1], [0, 2], [1, 0], [1, 2], [2, 0], [2, 1], [0, 1, 2], [2, 1, 0]]"
}

test "a stranded heading is a difference between the writers, and blames nobody" {
  reports = batch.parse("report a\npage-length 6\nrow 1\nrow 2\ngroup Fees\nrow 3")
  comparison = Comparison(reports)
  expect comparison.between_writers() == """
    Printed alone, the writers differ
      a, pages 1-2
        page 1, line 5, old         |Fees
        page 1, line 5, replacement |Carried forward                            3.00\n\n
    """
  expect not comparison.has_changes()
}

test "a change in the replacement would be reported" {
  reports = batch.parse("report a\ntotal\nend\nreport b\ntotal\nend")
  var comparison = Comparison(reports)
  Columns.format.answer_next(:ok("wrong\n\x0c"))
  expect comparison.try_order([1, 0]).starts_with("In the order b,a\n  replacement: b, page 1\n")
  expect comparison.has_changes()
  expect comparison.summary().ends_with("0 in the old writer, 1 in the replacement\n")
}
