/* The report writer's column formatting: a label on the left and an amount on the right. */
#ifndef RW_COLUMNS_H
#define RW_COLUMNS_H

#include <stdio.h>

#define RW_MINUS 0    /* -1.00 */
#define RW_BRACKETS 1 /* (1.00) */

extern int rw_label_width;
extern int rw_amount_width;
extern int rw_negatives;

/* Each of these writes one line. Text that's too wide is never cut: it pushes the line out. */
void rw_put_title(FILE *out, const char *title, long long page);
void rw_put_rule(FILE *out);
void rw_put_text(FILE *out, int indent, const char *text, const char *suffix);
void rw_put_amount(FILE *out, int indent, const char *label, long long cents);

#endif
