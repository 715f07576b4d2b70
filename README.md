# Hidden State in Reports

An older C report writer (legacy/) keeps its line position, headings, subtotals, page number and
settings in globals, so one report can spoil the next. This command keeps that writer's column
formatting, and takes over page breaks and carried totals, with separate state for each report. It
also finds which earlier calls spoiled a page in the old writer, and mends the reports that made them.

## Running it
`stet build` writes tmp/main, and needs Linux and a C compiler. Keep tmp/main.foreign beside the program.

    tmp/main print examples/month-end.batch
    tmp/main print examples/month-end.batch --old --order rent,statement
    tmp/main compare examples/month-end.batch
    tmp/main compare examples/month-end.batch --order rent,statement
    tmp/main mend examples/month-end.batch
    tmp/main mend examples/month-end.batch --edited > mended.batch

`print` uses the replacement, or the old writer with `--old`. A form feed ends each page. It takes at most
one `--order`, with commas between the names.

`compare` runs every ordered pair of reports, and the whole batch forward and backward, through both
writers. To choose the orders yourself, give `--order` once for each. With the order above, it prints:

    In the order rent,statement
      old writer: statement, pages 1-2
        page 1, line 12, alone |  Utilities                             -310.75
        page 1, line 12, here  |Carried forward                        5,751.12
        rw_page_length = 12
          left by rent: rw_set_page_length at line 14

    statement is spoiled by rent, through rw_page_length
    Pages changed in 1 order: 2 in the old writer, 0 in the replacement

For each changed page, it replays the report to find the fewest leftover globals that give that very
page, and follows them back to their lines in the batch file. It also lists any report that the two
writers print differently even alone, as when the old one strands a heading.

`mend` lists each report that leaves a global behind when it's printed alone, with the reports that it
spoils by coming right before them, and the edits that cure it:

    refunds spoils payroll, rent, statement
      after line 24: add reset rw_running_sum
    rent spoils statement
      after line 18: add reset rw_page_length
    Reports to mend: 2 of 4

With `--edited`, it prints the whole batch with those edits made and every other byte as it was. It
writes no file. Send its output to a new one, since a shell's `>` would empty the batch before it's read.

The exit code is 1 if an order changed a page or `mend` listed a report, 2 for bad input, 3 if output
was lost, and 4 if the C code didn't answer, as when it crashes or runs out of memory.

## A batch file
Each line is one call to the old writer. Blank lines, and those that begin with #, are skipped. A
report's lines come in the order below, and all but the first are optional. Every command refuses a
batch that has no reports.

| Line | What it does |
|-|-|
| `report NAME TITLE` | Begins a report. |
| `page-length 60`, `label-width 32`, `amount-width 14`, `negatives minus` | Settings, shown with their defaults. Negatives can also be `brackets`. |
| `group HEADING`, `row AMOUNT LABEL`, `subtotal` | The body. A subtotal closes its group. |
| `new-page` | Ends the page. It may come anywhere in the body, and doesn't close a group. In the old writer, it's the same call as `eject`. |
| `total` | Prints the sum of all the rows. |
| `end` or `eject` | Feeds out the page. In the old writer, only `end` restarts the page numbers. |
| `reset GLOBAL` | In the old writer, puts one global back to its starting value: `rw_page_length`, `rw_label_width`, `rw_amount_width`, `rw_negatives`, `rw_heading`, `rw_group_sum` or `rw_running_sum`. Any number may come last. The replacement ignores them. |

An amount is an optional `+` or `-`, and then one or more digits, with at most one point and at most two
digits after that. So `+10`, `10.`, `.5` and `007.25` are good, and `1.000`, `1,000` and `1e3` are
refused. It ends at the first space, since a label may begin with a number: `row 1 250.00 Rent` is 1.00
with the label "250.00 Rent".

In the replacement, a `new-page` makes an ordinary break, with carried totals and "(continued)". It does
nothing if its report prints nothing above it or nothing under it, and several in a row make one break.
If it comes between a heading and its first row or subtotal, the heading goes to the new page too. The
old writer prints no "Carried forward" at a `new-page`, so `compare` lists that page as one on which the
writers differ.

## What's proved, and what's tested
It's proved that no command ends with exit code 0 or 1 unless it has read at least one report, apart
from `--help`. The message for a batch with no reports is only tested.

### The replacement
These are proved of the pages that are handed to the C formatter, for any report and any page length.
Reading the batch before that, and printing the pages after it, are only tested. An entry is a row, a
subtotal, a total, or an empty group's "(no entries)".
- Every heading, row, subtotal and total is on the pages once, in order, and each row stays in the group
  that the report put it in. Only an empty group says "(no entries)".
- A subtotal is the exact sum of its group's rows, and the total is that of all the report's rows.
- A heading always has an entry right under it, on the same page.
- At every page break, the total carried forward and the total brought forward are both the exact sum
  of the rows so far.
- No page is longer than its page length, and a page is broken only at a `new-page`, or if the next
  entry, with its heading, wouldn't fit above the carried total.
- The next heading, row, subtotal or total after a `new-page` starts a page. If that's a group's first
  row or subtotal, the page starts at the group's heading, even though it's above the `new-page`.
- Every page has an entry, so none has only its title and carried totals.
- A group that runs over has its heading repeated with "(continued)", and no other heading is repeated.
- Each page begins with the report's title, its number, counted from 1, and a line of dashes. It has no
  lines but those that this list names.
- The formatter is called once for a report, with pages and settings that depend on that report alone,
  and its answer is the report's text.

These are only tested, mostly on generated reports and with the real C code:
- A report's printed text is identical whatever came before it. The C formatter still has globals, so
  it gets a new process for each report. test/run.sh tries each of them on the built program.
- Reading a batch's lines as the right calls, and refusing amounts that would overflow. Sums are also
  checked for overflow as they run.
- An amount is printed at just the value that it spells, and any other spelling is refused.
- Turning pages into text. It matches the old writer's if every group has a subtotal and the old writer
  leaves no heading alone, apart from "Carried forward" at a `new-page` and a missing last form feed.
- The printed rows, subtotals and totals are the same with and without a report's `new-page` lines.
- Passing each call to the C code, and its answer back, through src/crashes.stet.
- Choosing the reports for `--order`, writing their text out, and the exit codes. test/c_failures.sh
  runs the C code out of memory under each command.

### `compare`
To explain a changed page, `compare` replays the report in the old writer with different sets of the
globals that were left behind. These are proved of that search, given the text that the old writer prints:
- Each page that differs from the report printed alone is found once, and no other page is.
- The globals that are named for a page gave that very page in a replay, and no smaller set that the
  search tries does.

That some set gives each changed page is checked on every run, and the program stops if none does.

These are only tested:
- The named globals are the fewest. The search tries every set of leftovers, but for the settings that
  the report sets itself, and the group's sum if it has no subtotal. On generated batches, each changed
  page is tried with every smaller set of the nine globals.
- Running and replaying the old writer, and splitting its text into pages. Many replays share a process,
  and each prints what it would in a process of its own.
- Which earlier reports and lines are blamed. The reports that are named are run by themselves, with
  just their named rows, and have to leave that global behind again.
- Choosing the orders, and listing and counting the pages that were found.

### `mend`
These are proved of the list of edits for one report, given the globals that it leaves behind. That the
edits cure the report is only tested.
- Each of those globals gets an edit: an `end` for the line position or the page number, and a reset
  for any other. No edit is for a global that isn't left behind.
- A report is given at most one `end`, as its first edit. It replaces an `eject`, or goes after the last
  call that isn't a reset. Each added reset goes after the last call.

These are only tested, on generated batch files and with the real C code:
- Finding the globals that a report leaves, and that a reset puts just its own global back.
- In the edited batch, no order changes a page in the old writer, and there's nothing more to mend.
- Mending changes nothing that either writer prints for a report alone, except to add the old writer's
  missing last form feed.
- Without any one of its edits, a report still leaves a global behind.
- `--edited` makes just the listed edits, and keeps every other byte.
- The reports that are named as spoiled are those that `compare` finds changed, and the list's order.

## Speed
These times are from a machine with 4 cores. A million rows print in about a second, or in 3 seconds and
1 GB with a `new-page` after each.

For 50 reports of 100 rows, `compare` takes about 5 seconds if they're tidy, and 12 to 22 if they leave
up to all nine globals behind. These shapes of batch are still slow:
- **Many reports, even tidy ones.** Time and memory both grow with the square of the reports. 200
  payslips of two rows take about 90 seconds and 20 MB, so 1,000 would take over half an hour. 1,000 need
  60 MB, 3,000 need 0.5 GB and 6,000 need 1.9 GB. `--order` tries just the orders that you name.
- **A long report among others,** since both writers print it in two orders for each of them. 20 payslips
  and a ledger of 500,000 rows take 23 seconds.
- **Long reports after untidy ones.** Each leftover global can double a report's replays. 50 untidy
  reports of 1,000 rows take 55 seconds. A million rows after one leftover take 6, and 50,000 after all
  nine take up to 40.

If no report clears a sum or a page number, each is blamed on all before it: one order of 1,000 such
reports prints 40 MB.

For 1,000 small, untidy reports, `mend --edited` takes about a second. `mend` prints the batch once for
each different set of values that a report leaves behind. So 1,000 payslips that leave the same label
width, and a ledger of 500,000 rows, take 2 seconds. It's still slow on **a large batch in which many
reports leave different values:**
- If each of those payslips leaves a different sum, it takes 3 minutes.
- 1,000 reports of 100 rows that each leave a different heading take 40 seconds, and of one row, 3.
