#include <stdlib.h>
#include <string.h>
#include "writer.h"

FILE *rw_out;
long long rw_page_length = 60;
long long rw_line;
long long rw_page;
char *rw_heading;
long long rw_group_sum;
long long rw_running_sum;

static char *rw_title;

static void set_string(char **string, const char *value)
{
    free(*string);
    *string = NULL;
    if (value && !(*string = strdup(value)))
        abort();
}

static void begin_page(void)
{
    rw_put_title(rw_out, rw_title, ++rw_page);
    rw_put_rule(rw_out);
    rw_line = 2;
    if (rw_page > 1) {
        rw_put_amount(rw_out, 0, "Brought forward", rw_running_sum);
        rw_line++;
    }
    if (rw_heading) {
        rw_put_text(rw_out, 0, rw_heading, " (continued)");
        rw_line++;
    }
}

/* Makes room for one line. The last line of a page is kept for the carried total. */
static void take_line(void)
{
    if (rw_line >= rw_page_length - 1) {
        rw_put_amount(rw_out, 0, "Carried forward", rw_running_sum);
        rw_eject();
    }
    if (rw_line == 0)
        begin_page();
    rw_line++;
}

void rw_begin(const char *title) { set_string(&rw_title, title); }
void rw_set_page_length(long long lines) { rw_page_length = lines; }
void rw_set_label_width(int width) { rw_label_width = width; }
void rw_set_amount_width(int width) { rw_amount_width = width; }
void rw_set_negatives(int style) { rw_negatives = style; }

void rw_group(const char *heading)
{
    set_string(&rw_heading, NULL);
    take_line();
    rw_put_text(rw_out, 0, heading, "");
    set_string(&rw_heading, heading);
}

void rw_row(const char *label, long long cents)
{
    take_line();
    rw_put_amount(rw_out, rw_heading ? 2 : 0, label, cents);
    if (rw_heading)
        rw_group_sum += cents;
    rw_running_sum += cents;
}

void rw_subtotal(void)
{
    take_line();
    rw_put_amount(rw_out, 2, "Subtotal", rw_group_sum);
    rw_group_sum = 0;
    set_string(&rw_heading, NULL);
}

void rw_total(void)
{
    set_string(&rw_heading, NULL);
    take_line();
    rw_put_amount(rw_out, 0, "Total", rw_running_sum);
    rw_running_sum = 0;
}

void rw_eject(void)
{
    if (rw_line > 0)
        putc('\f', rw_out);
    rw_line = 0;
}

void rw_end(void)
{
    rw_eject();
    rw_page = 0;
}
