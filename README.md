# Hidden State in Reports

The monthly statement is right when it's printed by itself, and wrong when it's printed after the
refunds. This command finds the earlier report that's to blame for a page like that, and mends it.

- **The old writer** is the C report writer in legacy/. It keeps its line position, heading, sums, page
  number and settings in nine globals, which all the reports in a run share.
- **A leftover** is one of those globals that a report leaves off its starting value. The next report
  begins with it, and may come out wrong.
- **The replacement** is this command's own writer. It keeps the old writer's column formatting, and
  takes over page breaks and carried totals, with separate state for each report.

## From a spoiled page to a mended batch
`stet build` writes tmp/main, and needs Linux and a C compiler. Keep tmp/main.foreign beside the program.

A batch is a file of reports. This one has the refunds, and then the statement:

```console
$ cat examples/statement.batch
report refunds Refunds issued
row -40.00 Damaged parcel
row -12.50 Late delivery
end

report statement Monthly statement
group Receipts
row 1825.00 Rents
row 3310.40 Sales
subtotal
total
end
```

**Print it.** `print --old` uses the old writer, and ends each page with a form feed, which isn't shown
here. The statement's total should be 5,135.40, but the refunds have been taken off it:

```console
$ tmp/main print examples/statement.batch --old
Refunds issued                           Page 1
-----------------------------------------------
Damaged parcel                           -40.00
Late delivery                            -12.50
Monthly statement                        Page 1
-----------------------------------------------
Receipts
  Rents                                1,825.00
  Sales                                3,310.40
  Subtotal                             5,135.40
Total                                  5,082.90
```

**Find the culprit.** `compare` prints the reports in different orders through both writers. For each
page that changed, it names the fewest leftovers that give that very page, and the lines of the batch
that left them. Here the refunds print no total, so their sum is never cleared:

```console
$ tmp/main compare examples/statement.batch
In the order refunds,statement
  old writer: statement, page 1
    page 1, line 7, alone |Total                                  5,135.40
    page 1, line 7, here  |Total                                  5,082.90
    rw_running_sum = -52.50
      left by refunds: rw_row at lines 2-3

statement is spoiled by refunds, through rw_running_sum
Pages changed in 2 orders: 1 in the old writer, 0 in the replacement
```

**Mend it.** `mend` lists each report that has a leftover when it's printed alone, the reports that it
spoils by coming right before them, and the edits that cure it:

```console
$ tmp/main mend examples/statement.batch
refunds spoils statement
  after line 4: add reset rw_running_sum
Reports to mend: 1 of 2
```

With `--edited`, it prints the whole batch with those edits made. Send that to a new file, since a
shell's `>` would empty the batch before it's read. No order of the mended batch changes a page:

```console
$ tmp/main mend examples/statement.batch --edited > mended.batch
$ tmp/main compare mended.batch
Pages changed in 2 orders: 0 in the old writer, 0 in the replacement
```

examples/month-end.batch is a longer batch to try, with two culprits.

## Options and exit codes
`print` uses the replacement unless you give `--old`, and the replacement needs no mending. To print just
some reports, in your own order, give one `--order` with commas between the names, as in
`--order statement,refunds`.

`compare` tries every ordered pair of reports, and the whole batch forward and backward. To choose the
orders yourself, give `--order` once for each. It also lists any report that the two writers print
differently even alone, as when the old one leaves a heading at the foot of a page.

| Exit code | What it means |
|-|-|
| 0 | The command finished, and none of the cases below applies. |
| 1 | An order changed a page, or `mend` listed a report. |
| 2 | The input was bad. |
| 3 | Some output was lost. |
| 4 | The C code didn't answer, as when it crashes or runs out of memory. |

## A batch file
Each line is one call to the old writer. Blank lines, and those that begin with #, are skipped. A
report's lines come in the order below, and all but the first are optional. Every command refuses a
batch that has no reports.

| Line | What it does |
|-|-|
| `report NAME TITLE` | Begins a report. |
| `page-length 60`, `label-width 32`, `amount-width 14`, `negatives minus` | Settings, shown with their defaults. Negatives can also be `brackets`. |
| `group HEADING`, `row AMOUNT LABEL`, `subtotal` | The body. A subtotal closes its group. |
| `new-page` | Ends the page. It may come anywhere in the body, and doesn't close a group. In the old writer, it's the same call as `eject`. |
| `total` | Prints the sum of all the rows. |
| `end` or `eject` | Feeds out the page. In the old writer, only `end` restarts the page numbers. |
| `reset GLOBAL` | In the old writer, puts one global back to its starting value: `rw_page_length`, `rw_label_width`, `rw_amount_width`, `rw_negatives`, `rw_heading`, `rw_group_sum` or `rw_running_sum`. Any number may come last. The replacement ignores them. |

An amount is an optional `+` or `-`, and then one or more digits, with at most one point and at most two
digits after that. So `+10`, `10.`, `.5` and `007.25` are good, and `1.000`, `1,000` and `1e3` are
refused. It ends at the first space, since a label may begin with a number: `row 1 250.00 Rent` is 1.00
with the label "250.00 Rent".

When the replacement breaks a page, it carries the total forward, and repeats the heading of a group
that runs over with "(continued)". A `new-page` makes the same kind of break. It does nothing if its
report prints nothing above it or nothing under it, and several in a row make one break. If it comes
between a heading and its first row or subtotal, the heading goes to the new page too. The old writer
prints no "Carried forward" at a `new-page`, so `compare` lists that page as one on which the writers
differ.

## What's proved, and what's only tested
### The three promises of SPEC.md
The proofs are about the pages that the replacement hands to the C formatter, for any report and any
page length. Reading the batch before that, and turning the pages into text after it, are only tested.

1. **In the replacement, a report is identical whatever was printed before it.** It's proved that the
   formatter is called once for a report, with pages and settings that depend on that report alone, and
   that its answer is the report's text. The formatter still has globals, so it gets a new process for
   each report. That this keeps its text the same is only tested.
2. **A heading is never left alone at the foot of a page.** It's proved that a heading always has an
   entry right under it, on the same page. An entry is a row, a subtotal, a total, or an empty group's
   "(no entries)".
3. **The total carried forward exactly matches the total brought forward on the next page.** It's proved
   that at every page break, both are the exact sum of the rows so far.

### The rest of the replacement
These are also proved of those pages:
- Every heading, row, subtotal and total is on them once, in order, and each row stays in its group.
  Only an empty group says "(no entries)".
- A subtotal is the exact sum of its group's rows, and the total is that of all the report's rows.
- No page is longer than its page length, and every page has an entry. A page is broken only at a
  `new-page`, or if the next entry, with its heading, wouldn't fit above the carried total.
- The next heading, row, subtotal or total after a `new-page` starts a page. If that's a group's first
  row or subtotal, the page starts at the group's heading.
- Each page begins with the report's title, its number, counted from 1, and a line of dashes. Only a
  group that runs over has its heading repeated, and a page has no lines but those named here.

It's only tested that an amount is printed at just the value that it spells, that amounts which would
overflow are refused, and that a `new-page` changes no printed row, subtotal or total. It's also only
tested that the text matches the old writer's if every group has a subtotal and the old writer leaves no
heading alone, apart from "Carried forward" at a `new-page` and a missing last form feed.

### `compare`
To explain a changed page, `compare` replays the report in the old writer with different sets of
leftovers. Given the text that the old writer prints, it's proved that each page that differs from the
report printed alone is found once, and no other page is. It's also proved that the globals named for a
page gave that very page in a replay, and that no smaller set that the search tries did. That some set
gives each changed page is checked on every run, and the program stops if none does.

The search skips the settings that the report sets itself, and the group's sum if it has no subtotal.
That this misses no smaller set is only tested. Replaying, splitting text into pages, choosing the orders
and listing the findings are only tested too, and so is which earlier reports and lines are blamed.

### `mend`
Given a report's leftovers, it's proved that each gets an edit, and that no edit is for anything else.
The line position and the page number get one `end`, as the first edit. It replaces an `eject`, or else
goes after the last call that isn't a reset. Any other leftover gets a reset after the last call.

The rest is only tested. That includes finding the leftovers and the spoiled reports, that the edits
cure the batch, that each is needed, and that `--edited` keeps every other byte. It also includes that
mending changes nothing that a report prints alone, except to add the old writer's missing last form feed.

### The command line
It's proved that no command ends with exit code 0 or 1 unless it has read at least one report, apart
from `--help`. Beyond that, the exit codes, the messages and `--order` are only tested.

Most tests use generated batches and the real C code. Those in src/commands/ run whole commands, and the
scripts in test/ run the built program on large batches, with too little memory, and on the example above.

## Speed
These times are from a machine with 4 cores. A million rows print in about a second, or in 3 seconds and
1 GB with a `new-page` after each.

A tidy report is one that has no leftovers. For 50 reports of 100 rows, `compare` takes about 5 seconds if
they're tidy, and 12 to 22 if they leave up to all nine globals behind. These shapes of batch are slow:
- **Many reports, even tidy ones.** Time and memory both grow with the square of the reports. 200
  payslips of two rows take about 90 seconds and 20 MB, so 1,000 would take over half an hour. 1,000 need
  60 MB, 3,000 need 0.5 GB and 6,000 need 1.9 GB. `--order` tries just the orders that you name.
- **A long report among others,** since both writers print it in two orders for each of them. 20 payslips
  and a ledger of 500,000 rows take 23 seconds.
- **Long reports after untidy ones.** Each leftover global can double a report's replays. 50 untidy
  reports of 1,000 rows take 55 seconds. A million rows after one leftover take 6, and 50,000 after all
  nine take up to 40.

If no report clears a sum or a page number, each is blamed on all before it: one order of 1,000 such
reports prints 40 MB.

For 1,000 small, untidy reports, `mend --edited` takes about a second. `mend` prints the batch once for
each different set of values that a report leaves behind. So 1,000 payslips that leave the same label
width, and a ledger of 500,000 rows, take 2 seconds. It's still slow on **a large batch in which many
reports leave different values:**
- If each of those payslips leaves a different sum, it takes 3 minutes.
- 1,000 reports of 100 rows that each leave a different heading take 40 seconds, and of one row, 3.
