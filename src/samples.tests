// Reports for tests to write out or generate, and a reader for the pages that they print.
import ./batch { Report, Resettable }
import ./columns { Negatives }

pub type ShortPage = Int where 6 <= it <= 10
pub type NarrowColumn = Int where 8 <= it <= 16
pub type SmallAmount = Int where -2 <= it <= 2
pub type BodyPosition = Int where 0 <= it <= 50
pub type Ending = end | eject

pub data Section { is_group: Bool, amounts: List<SmallAmount>, has_subtotal: Bool }
  where amounts.size <= 8

// Pages are short and amounts are few, so that pages often break and sums often cancel.
pub data Sample {
  page_length: ShortPage?,
  label_width: NarrowColumn?,
  amount_width: NarrowColumn?,
  negatives: Negatives?,
  sections: List<Section>,
  new_pages: List<BodyPosition>,  // These wrap around at the end of the body.
  has_total: Bool,
  ending: Ending?,
  resets: List<Resettable>,
} where sections.size <= 5 and new_pages.size <= 3 and resets.size <= 3

fn Sample.body(self) -> List<Text> {
  var lines = List<Text>()
  for number, section in @sections {
    if section.is_group { lines.push("group G{number}\n") }
    for at, amount in section.amounts { lines.push("row {amount} r{number}.{at}\n") }
    if section.is_group and section.has_subtotal { lines.push("subtotal\n") }
  }

  for position in @new_pages { lines.insert(position % (lines.size + 1), "new-page\n") }
  lines
}

fn Sample.source(self, name: Str) -> Text {
  var text = "report {name}\n"
  if @page_length is some(length) { text.add("page-length {length}\n") }
  if @label_width is some(width) { text.add("label-width {width}\n") }
  if @amount_width is some(width) { text.add("amount-width {width}\n") }
  if @negatives is some(negatives) { text.add("negatives {negatives.name}\n") }
  text.add(@body().join(""))
  if @has_total { text.add("total\n") }
  if @ending is some(ending) { text.add("{ending.name}\n") }
  for global in @resets { text.add("reset rw_{global.name}\n") }
  text
}

// The reports are named n0, n1 and so on.
pub fn batch_text(samples: [Sample]) -> Text {
  var text = ""
  for at, sample in samples { text.add(sample.source("n{at}")) }
  text
}

pub fn reports(samples: [Sample]) -> List<Report> { batch.parse(batch_text(samples)) }

// Reads a batch whose lines end with `;`.
pub fn parse(lines: Str) -> List<Report> { batch.parse(lines.replace(";", "\n")) }

// The tests' own reader, which is kept apart from `changes.split_pages` so that it can check that.
pub fn pages_in(text: Str) -> List<Str> {
  sheets = text.trim_chars("\x0c")
  if sheets.is_empty() { [] } else { sheets.split('\x0c').list() }
}
