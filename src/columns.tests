// These tests call the real C formatter.

fn formatted(style: Style, lines: List<Line>) -> Text {
  :ok(text) = Columns.format(style, [lines]) else fail NoAnswer {}
  text
}

const narrow = Style { label_width: 16, amount_width: 10 }

test "every kind of line is set in columns" {
  lines: List<Line> = [
    :title("Statement", 2),
    :rule,
    :brought_forward(1234.5),
    :continued("Food"),
    :row("Café", -0.05, true),
    :subtotal(0),
    :heading("Travel"),
    :no_entries,
    :row("Interest", 7, false),
    :total(999.99),
    :carried_forward(1000),
  ]
  expect formatted(narrow, lines) == """
    Statement            Page 2
    ---------------------------
    Brought forward    1,234.50
    Food (continued)
      Café                -0.05
      Subtotal             0.00
    Travel
      (no entries)
    Interest               7.00
    Total                999.99
    Carried forward    1,000.00
    \x0c
    """
}

test "what's too wide for its column isn't cut" {
  lowest = Money.units(Int.min_value())
  expect formatted(Style { label_width: 1, amount_width: 1 }, [:total(lowest)])
    == "Total -92,233,720,368,547,758.08\n\x0c"
}

test "an amount is printed exactly" (amount: Money) {
  expect formatted(Style { label_width: 1, amount_width: 1 }, [:total(amount)])
    == "Total {amount.text().with_commas()}\n\x0c"
}

test "one call's style doesn't reach the next" {
  expect formatted(Style { ..narrow, negatives: :brackets }, [:total(-1)])
    == "Total                 (1.00)\n\x0c"
  expect formatted(Style {}, [:total(-1)])
    == "Total                                     -1.00\n\x0c"
}
