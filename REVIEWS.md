# Reviews

## 2027-01-07, at 79fb520
One bug, of speed. No wrong answer was found.

### Bug: `compare` takes 6½ minutes on 50 untidy reports of 100 rows
The input is 77 KB. Every other report sets its own layout, and none closes its group or its page:

    awk 'BEGIN { for (i = 0; i < 50; i++) {
      print "report r" i
      if (i % 2 == 0) print "page-length 40\nlabel-width 24\namount-width 12\nnegatives brackets"
      print "row 5 Opening\ngroup G" i
      for (j = 1; j < 100; j++) print "row " (j % 5 ? 10 + i : -3) " Item " j
    } }' > slow.batch
    tmp/main compare slow.batch

- **Right:** an answer in seconds. README.md gives "about 10 seconds for 50 reports of 100 rows", and
  untidy reports are what the command is for. It does warn that each leftover can double the replays,
  but illustrates that only with reports of 50,000 rows or more.
- **Seen:** 393 s on 4 cores, for 2.9 MB of findings. On the same batch `mend`, which also prints every
  pair, takes 0.2 s, and `compare` takes 6 s once the batch is mended. A milder batch of that size,
  whose reports have no opening row and end with `subtotal` and `eject`, takes 63 s.

### For the owner to decide
These look deliberate, but could hurt a user.
- **Some amounts are misread with no warning.** `row 1.000 Rent`, meant as a thousand, prints 1.00.
  `row 1 250.00 Rent` prints 1.00 with the label "250.00 Rent". `1,000` is refused.
- **A batch that was cut short is printed as if whole.** One that stops at `row 87`, in place of
  `row 875.00 Flat 2`, prints 87.00 and exits 0, since `end` and the last line ending are optional.
- **`mend b --edited > b` empties the batch and exits 0.** README.md warns of it, but the program takes
  the empty file for a good batch, and says nothing.
- **A wrong subtotal within one report passes both checks.** For `group Sales`, `row 1`, `group Stock`,
  `row 2`, `subtotal`, `total`, `end`, the old writer's subtotal is 3.00, and should be 2.00. `mend` finds
  nothing to mend. `compare` lists the page, but exits 0. If a row and a `new-page` come above all that,
  only the missing "Carried forward" is quoted, and the subtotal is never shown.
- **A `new-page` right under a heading moves the heading too,** and makes no break if nothing is above
  the heading. This is the first open question in NOTES.md. No row or sum changes.
- **Without main.foreign, the exit code is 2,** which README.md gives for bad input. The message is clear.

### What was tried
- 2,278 random batches against a separate model of both writers, with no difference. They had new-pages,
  resets, empty groups, 6-line pages, amounts that cancel, labels such as "Total" and "eject", and CR LF.
  This checked `print`, `print --old`, the pages, fewest globals and blamed lines of `compare`, the
  spoiled reports of `mend`, and that an edited batch prints the same and needs no more mending.
- About 40 spellings of an amount, the 64-bit limits, odd Unicode, a byte-order mark and bad UTF-8.
- An empty batch, a batch given twice, links, the program piped into itself, bad orders, and a full or
  closed output.
- Size: 3 million rows print in 2.5 s, and 1 GB of text in 6 s. 20,000 small reports print in 19 s.
  `mend` takes 56 s on 1,000 untidy reports of 100 rows.

## 2027-01-07, second review, at 1879542
One more bug of speed. No wrong answer was found. The code hasn't changed since the review above, so
its bug is still open.

### Bug: `mend` takes 4 minutes on 1,000 payslips and one long ledger
The input is 10 MB. Each payslip leaves the same label width behind, and the ledger is tidy:

    awk 'BEGIN {
      for (i = 0; i < 1000; i++) print "report slip" i "\nlabel-width 24\nrow 2400 Pay\ntotal\nend"
      print "report ledger"
      for (i = 0; i < 500000; i++) print "row 1.25 Item " i
      print "total\nend"
    }' > mixed.batch
    tmp/main mend mixed.batch

- **Right:** an answer in seconds. Both parts are within sizes that README.md times at a few seconds,
  and the answer is the same for every payslip: it spoils the ledger. README.md does say that `mend`
  prints every other report after each untidy one, but warns only of the number of reports.
- **Seen:** 241 s on 4 cores. Without the ledger, `mend` takes 4 s. On the whole batch, `print` and
  `mend --edited` each take under 2 s.

### For the owner to decide
- **`compare` is slow on a few hundred reports, even if all are tidy.** 100 payslips of two rows take
  21 s and 200 take 87 s, to find nothing. By the square that README.md names, 1,000 would take over
  half an hour. Memory grows that way too, which it doesn't say: 0.5 GB for 3,000 and 1.9 GB for 6,000,
  in runs that I stopped early. Even `--order r0,r1` takes 27 s if the batch has 20,000 reports.
- **`compare` can exit 0 though some order changes a page,** since it tries only the pairs and the
  whole batch both ways. Take three reports in this order, each with a row, `total` and `end`: `slip`,
  with `reset rw_label_width`; `wide`, with `label-width 33` and `amount-width 13`; and `bill`. `compare`
  finds nothing, but `--order wide,slip,bill` changes `bill`. `mend` does list `wide`, as spoiling "no
  other report". The widths have to cancel, so this should be rare.
- **`print --order rent --order payroll` prints only payroll, and exits 0.** `compare` takes every
  `--order`, so a user may expect both reports, or a refusal.
- **On a shared sheet, `compare` counts lines from the later report's first.** After `report a`, `row 1`
  with no `end`, the next report's first row is quoted as "page 1, line 1", but is the sheet's line 4.
- **A label with a left-to-right or right-to-left mark is refused,** as "a tab or another control
  character". Those marks are invisible, and can come with pasted Hebrew or Arabic names.
- **Killing all of the program's helper processes gives exit code 101,** which README.md doesn't list.
  Killing one C call gives 4, as it says.

### What was tried
- 1,305 random batches of 3 or 4 reports, in every order. `compare`'s page lists, quoted lines, "Printed
  alone" section, summary and exit code all matched what `print` and `print --old` give. Ten of the
  batches passed a plain `compare` but failed in some other order, as above.
- Signals, a pause, and the batch overwritten, in the middle of each command. A slow reader on a
  non-blocking pipe, closed standard streams, an empty environment, and few file descriptors. Output
  that was cut short never ended with 0 or 1.
- The program run through a link on the PATH, `mend b --edited >> b`, `--edited` with a byte-order
  mark, report names that look like options, and invisible characters in labels.
- Size: over 4 GB of text from each writer ends with the right total. Each command takes under 6 s on a
  50 MB label, the longest page length, a million empty groups, or a million `new-page` lines in a row.
