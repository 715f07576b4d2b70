// The C side of old_writer.stet.
// files: legacy src/capture.h
// cc: -D_GNU_SOURCE -Isrc -Ilegacy legacy/writer.c legacy/columns.c
#include <stdlib.h>
#include <string.h>
#include "stet.h"
#include "capture.h"
#include "writer.h"

static int to_old_style(Negatives negatives) {
  return negatives == Negatives_brackets ? RW_BRACKETS : RW_MINUS;
}

static void restore(Global global, Globals found) {
  switch (global) {
    case Global_page_length: rw_page_length = found.page_length; break;
    case Global_label_width: rw_label_width = (int)found.label_width; break;
    case Global_amount_width: rw_amount_width = (int)found.amount_width; break;
    case Global_negatives: rw_negatives = to_old_style(found.negatives); break;
    case Global_heading:
      free(rw_heading);
      rw_heading = NULL;
      if (found.heading.is_some && !(rw_heading = strdup(found.heading.value.data))) abort();
      break;
    case Global_line: rw_line = found.counters.line; break;
    case Global_page: rw_page = found.counters.page; break;
    case Global_group_sum: rw_group_sum = found.counters.group_sum.units; break;
    case Global_running_sum: rw_running_sum = found.counters.running_sum.units; break;
  }
}

// `start` has the globals as the old source sets them, read before anything else ran.
static void make_call(Call call, const Globals *start) {
  switch (call.kind) {
    case Call_set_page_length: rw_set_page_length(call.set_page_length); break;
    case Call_set_label_width: rw_set_label_width((int)call.set_label_width); break;
    case Call_set_amount_width: rw_set_amount_width((int)call.set_amount_width); break;
    case Call_set_negatives: rw_set_negatives(to_old_style(call.set_negatives)); break;
    case Call_group: rw_group(call.group.data); break;
    case Call_row: rw_row(call.row.label.data, call.row.amount.units); break;
    case Call_subtotal: rw_subtotal(); break;
    case Call_total: rw_total(); break;
    case Call_new_page:
    case Call_eject: rw_eject(); break;
    case Call_end: rw_end(); break;
    case Call_reset: restore(call.reset, *start); break;
  }
}

static Counters read_counters(void) {
  return (Counters){
    .line = rw_line,
    .page = rw_page,
    .group_sum = {.units = rw_group_sum},
    .running_sum = {.units = rw_running_sum},
  };
}

static Globals read_globals(void) {
  Globals globals = {
    .page_length = rw_page_length,
    .label_width = rw_label_width,
    .amount_width = rw_amount_width,
    .negatives = rw_negatives == RW_BRACKETS ? Negatives_brackets : Negatives_minus,
    .counters = read_counters(),
  };
  if (rw_heading) {
    globals.heading.is_some = true;
    globals.heading.value = stet_string(rw_heading);
  }
  return globals;
}

static Trace run_report(Report report, const Globals *start) {
  Trace trace = {.found = read_globals()};
  Capture capture;
  rw_out = begin_capture(&capture);
  rw_begin(report.title.data);
  for (size_t at = 0; at < report.steps.size; at++) {
    make_call(report.steps.data[at].call, start);
    stet_push(&trace.after_each_call, read_counters());
  }
  trace.text = end_capture(&capture);
  trace.left = read_globals();
  return trace;
}

static TraceList old_writer_run(ReportList reports) {
  Globals start = read_globals();
  TraceList traces = {0};
  for (size_t at = 0; at < reports.size; at++) {
    stet_push(&traces, run_report(reports.data[at], &start));
  }
  return traces;
}

static void restore_each(GlobalList globals, Globals values) {
  for (size_t at = 0; at < globals.size; at++) restore(globals.data[at], values);
}

static Text print_report(Report report, const Globals *start) {
  Capture capture;
  rw_out = begin_capture(&capture);
  rw_begin(report.title.data);
  for (size_t at = 0; at < report.steps.size; at++) make_call(report.steps.data[at].call, start);
  return end_capture(&capture);
}

// Counts bytes printed and calls made. This much takes a few times as long as starting a process,
// so little memory is held, and little is wasted if the caller needs only the first set.
#define WORK_PER_PROCESS (1 << 20)

static TextListList old_writer_replay(ReportList reports, Globals found, GlobalListList sets,
                                      GlobalList all) {
  Globals start = read_globals();
  TextListList by_set = {0};
  size_t work = 0;
  for (size_t set = 0; set < sets.size && work < WORK_PER_PROCESS; set++) {
    TextList texts = {0};
    for (size_t at = 0; at < reports.size; at++) {
      restore_each(all, start);  // This undoes the last replay.
      restore_each(sets.data[set], found);
      Text text = print_report(reports.data[at], &start);
      stet_push(&texts, text);
      work += text.size + reports.data[at].steps.size;
    }
    stet_push(&by_set, texts);
  }
  return by_set;
}
