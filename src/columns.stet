// The old writer's column formatting, which the replacement keeps. columns.c answers the port.
//
// The C formatter reads its style from globals, so package.stet gives each call a new process.
// That's what stops one report's style from reaching the next.

pub type Money = Decimal(2)
pub type Width = Int where 1 <= it <= 1000
pub type Negatives = minus | brackets

// Text that fits on one line. It has no zero byte to end a C string, and no form feed to end a
// page.
pub type Label = Text where is_printable(it)

pub fn is_printable(text: Str) -> Bool { not text.chars.any(char => char.is_unsafe_to_print()) }

// Whatever is left out keeps the C formatter's own default.
pub data Style {
  label_width: Width? = none,
  amount_width: Width? = none,
  negatives: Negatives? = none,
}

pub type Line =
  | title(text: Label, page: Size)
  | rule
  | brought_forward(Money)
  | carried_forward(Money)
  | heading(Label)
  | continued(Label)  // a group's heading, repeated on a later page
  | row(label: Label, amount: Money, is_in_group: Bool)
  | no_entries
  | subtotal(Money)
  | total(Money)

pub port Columns {
  // Ends each page with a form feed.
  format(style: Style, pages: [List<Line>]) within forever -> Text
}
