#include "columns.h"

int rw_label_width = 32;
int rw_amount_width = 14;
int rw_negatives = RW_MINUS;

/* Counts UTF-8 characters, which is every byte that doesn't continue one. */
static long long text_width(const char *text)
{
    long long width = 0;

    for (; *text; text++)
        if ((*text & 0xc0) != 0x80)
            width++;
    return width;
}

static void put_columns(FILE *out, int indent, const char *label, const char *right)
{
    long long used;

    fprintf(out, "%*s", indent, "");
    fputs(label, out);
    for (used = indent + text_width(label); used < rw_label_width; used++)
        putc_unlocked(' ', out);
    fprintf(out, " %*s", rw_amount_width, right);
}

void rw_put_title(FILE *out, const char *title, long long page)
{
    char number[32];

    sprintf(number, "Page %lld", page);
    put_columns(out, 0, title, number);
    putc_unlocked('\n', out);
}

void rw_put_rule(FILE *out)
{
    int i;

    for (i = 0; i < rw_label_width + 1 + rw_amount_width; i++)
        putc_unlocked('-', out);
    putc_unlocked('\n', out);
}

void rw_put_text(FILE *out, int indent, const char *text, const char *suffix)
{
    fprintf(out, "%*s", indent, "");
    fputs(text, out);
    fputs(suffix, out);
    putc_unlocked('\n', out);
}

void rw_put_amount(FILE *out, int indent, const char *label, long long cents)
{
    char buffer[32]; /* The longest is -92,233,720,368,547,758.08, which takes 27. */
    char *start = buffer + sizeof buffer;
    unsigned long long left = cents < 0 ? -(unsigned long long)cents : (unsigned long long)cents;
    int digits;

    *--start = '\0';
    for (digits = 0; digits < 3 || left > 0; digits++) {
        if (digits == 2)
            *--start = '.';
        else if (digits > 2 && digits % 3 == 2)
            *--start = ',';
        *--start = (char)('0' + left % 10);
        left /= 10;
    }
    if (cents < 0)
        *--start = rw_negatives == RW_BRACKETS ? '(' : '-';

    put_columns(out, indent, label, start);
    /* The closing bracket hangs outside the column, so that the digits line up. */
    if (cents < 0 && rw_negatives == RW_BRACKETS)
        putc_unlocked(')', out);
    putc_unlocked('\n', out);
}
