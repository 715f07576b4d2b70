// The C side of columns.stet. It links the old formatter, and none of the old page breaking.
// files: legacy/columns.c legacy/columns.h src/capture.h
// cc: -D_GNU_SOURCE -Isrc -Ilegacy legacy/columns.c
#include "stet.h"
#include "capture.h"
#include "columns.h"

static void put_line(FILE *out, Line line) {
  switch (line.kind) {
    case Line_title: rw_put_title(out, line.title.text.data, line.title.page); break;
    case Line_rule: rw_put_rule(out); break;
    case Line_brought_forward: rw_put_amount(out, 0, "Brought forward", line.brought_forward.units); break;
    case Line_carried_forward: rw_put_amount(out, 0, "Carried forward", line.carried_forward.units); break;
    case Line_heading: rw_put_text(out, 0, line.heading.data, ""); break;
    case Line_continued: rw_put_text(out, 0, line.continued.data, " (continued)"); break;
    case Line_row:
      rw_put_amount(out, line.row.is_in_group ? 2 : 0, line.row.label.data, line.row.amount.units);
      break;
    case Line_no_entries: rw_put_text(out, 2, "(no entries)", ""); break;
    case Line_subtotal: rw_put_amount(out, 2, "Subtotal", line.subtotal.units); break;
    case Line_total: rw_put_amount(out, 0, "Total", line.total.units); break;
  }
}

static Text columns_format(Style style, LineListList pages) {
  if (style.label_width.is_some) rw_label_width = (int)style.label_width.value;
  if (style.amount_width.is_some) rw_amount_width = (int)style.amount_width.value;
  if (style.negatives.is_some) {
    rw_negatives = style.negatives.value == Negatives_brackets ? RW_BRACKETS : RW_MINUS;
  }

  Capture capture;
  FILE *out = begin_capture(&capture);
  for (size_t page = 0; page < pages.size; page++) {
    for (size_t at = 0; at < pages.data[page].size; at++) put_line(out, pages.data[page].data[at]);
    putc('\f', out);
  }
  return end_capture(&capture);
}
