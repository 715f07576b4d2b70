/*
 * The older report writer. It keeps everything in globals, and trusts each report to tidy up:
 *
 *   rw_subtotal clears the subtotal and the heading.
 *   rw_total    clears the running total and the heading.
 *   rw_eject    feeds out the page.
 *   rw_end      feeds out the page and restarts the page numbers.
 *
 * Nothing puts a setting back. These faults are what the project studies, so don't mend them.
 */
#ifndef RW_WRITER_H
#define RW_WRITER_H

#include "columns.h"

extern FILE *rw_out;
extern long long rw_page_length;
extern long long rw_line; /* Lines used on this page, or 0 if no page is begun. */
extern long long rw_page;
extern char *rw_heading; /* The open group's heading, from malloc, or NULL. */
extern long long rw_group_sum;
extern long long rw_running_sum;

void rw_begin(const char *title);
void rw_set_page_length(long long lines);
void rw_set_label_width(int width);
void rw_set_amount_width(int width);
void rw_set_negatives(int style);
void rw_group(const char *heading);
void rw_row(const char *label, long long cents);
void rw_subtotal(void);
void rw_total(void);
void rw_eject(void);
void rw_end(void);

#endif
