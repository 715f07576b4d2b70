fn entries_of(calls: Str) -> List<(Place, Line)> {
  reports = batch.parse("report a\n{calls}")
  of_steps(reports[0].steps).map(entry => (entry.place, entry.line))
}

test "a heading goes with the first line of its group" {
  expect entries_of("row 1 a\ngroup G\nrow 2 b\nrow 4 c\nsubtotal\nrow 8 d\ntotal\nend") == [
    (:outside_group, :row("a", 1, false)),
    (:opens_group("G"), :row("b", 2, true)),
    (:inside_group("G"), :row("c", 4, true)),
    (:inside_group("G"), :subtotal(6)),
    (:outside_group, :row("d", 8, false)),
    (:outside_group, :total(15)),
  ]
}

test "an empty group still has a line under its heading" {
  expect entries_of("group A\ngroup B\nsubtotal\ngroup C\ntotal") == [
    (:opens_group("A"), :no_entries),
    (:opens_group("B"), :subtotal(0)),
    (:opens_group("C"), :no_entries),
    (:outside_group, :total(0)),
  ]
  expect entries_of("group A") == [(:opens_group("A"), :no_entries)]
}

test "a subtotal leaves out an earlier group that had none" {
  expect entries_of("group A\nrow 1\ngroup B\nrow 2\nsubtotal")[2].1 == :subtotal(2)
}
