// The C side of old_writer.stet.
// files: legacy
// cc: -Ilegacy legacy/writer.c legacy/columns.c
#include <stdlib.h>
#include "stet.h"
#include "writer.h"

static char *printed;
static size_t printed_size;

static void open_output(void) {
  rw_out = open_memstream(&printed, &printed_size);
  if (!rw_out) abort();
}

static Text close_output(void) {
  if (ferror(rw_out) || fclose(rw_out) != 0) abort();
  Text text = stet_text(printed, printed_size);
  free(printed);
  return text;
}

static int to_old_style(Negatives negatives) {
  return negatives == Negatives_brackets ? RW_BRACKETS : RW_MINUS;
}

static void make_call(Call call) {
  switch (call.kind) {
    case Call_begin: rw_begin(call.begin.data); break;
    case Call_set_page_length: rw_set_page_length(call.set_page_length); break;
    case Call_set_label_width: rw_set_label_width((int)call.set_label_width); break;
    case Call_set_amount_width: rw_set_amount_width((int)call.set_amount_width); break;
    case Call_set_negatives: rw_set_negatives(to_old_style(call.set_negatives)); break;
    case Call_group: rw_group(call.group.data); break;
    case Call_row: rw_row(call.row.label.data, call.row.amount.units); break;
    case Call_subtotal: rw_subtotal(); break;
    case Call_total: rw_total(); break;
    case Call_eject: rw_eject(); break;
    case Call_end: rw_end(); break;
  }
}

static Text old_writer_print(CallList calls) {
  open_output();
  for (size_t at = 0; at < calls.size; at++) make_call(calls.data[at]);
  return close_output();
}
