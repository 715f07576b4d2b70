fn pages_of(calls: Str, length: PageLength) -> List<Page> {
  lay_out("T", entries.of_steps(batch.parse("report a\n{calls}")[0].steps), length)
}

test "a group that runs over has its total carried and its heading repeated" {
  expect pages_of("group G\nrow 1 a\nrow 2 b\nrow -7 c\nsubtotal", 6) == [
    [
      :title("T", 1),
      :rule,
      :heading("G"),
      :row("a", 1, true),
      :row("b", 2, true),
      :carried_forward(3),
    ],
    [
      :title("T", 2),
      :rule,
      :brought_forward(3),
      :continued("G"),
      :row("c", -7, true),
      :carried_forward(-4),
    ],
    [:title("T", 3), :rule, :brought_forward(-4), :continued("G"), :subtotal(-4)],
  ]
}

test "a heading moves to the next page only if its first line doesn't fit" {
  calls = "row 1 a\nrow 2 b\ngroup G\nrow 4 c"
  expect pages_of(calls, 6) == [
    [:title("T", 1), :rule, :row("a", 1, false), :row("b", 2, false), :carried_forward(3)],
    [:title("T", 2), :rule, :brought_forward(3), :heading("G"), :row("c", 4, true)],
  ]
  expect pages_of(calls, 7).size == 1
}

test "a report with nothing to say has no pages" { expect pages_of("end", 6).is_empty() }
