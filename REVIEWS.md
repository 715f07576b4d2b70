# Reviews

## 2027-01-07, at 79fb520
One bug, of speed. No wrong answer was found.

### Bug: `compare` takes 6½ minutes on 50 untidy reports of 100 rows
The input is 77 KB. Every other report sets its own layout, and none closes its group or its page:

    awk 'BEGIN { for (i = 0; i < 50; i++) {
      print "report r" i
      if (i % 2 == 0) print "page-length 40\nlabel-width 24\namount-width 12\nnegatives brackets"
      print "row 5 Opening\ngroup G" i
      for (j = 1; j < 100; j++) print "row " (j % 5 ? 10 + i : -3) " Item " j
    } }' > slow.batch
    tmp/main compare slow.batch

- **Right:** an answer in seconds. README.md gives "about 10 seconds for 50 reports of 100 rows", and
  untidy reports are what the command is for. It does warn that each leftover can double the replays,
  but illustrates that only with reports of 50,000 rows or more.
- **Seen:** 393 s on 4 cores, for 2.9 MB of findings. On the same batch `mend`, which also prints every
  pair, takes 0.2 s, and `compare` takes 6 s once the batch is mended. A milder batch of that size,
  whose reports have no opening row and end with `subtotal` and `eject`, takes 63 s.

### For the owner to decide
These look deliberate, but could hurt a user.
- **Some amounts are misread with no warning.** `row 1.000 Rent`, meant as a thousand, prints 1.00.
  `row 1 250.00 Rent` prints 1.00 with the label "250.00 Rent". `1,000` is refused.
- **A batch that was cut short is printed as if whole.** One that stops at `row 87`, in place of
  `row 875.00 Flat 2`, prints 87.00 and exits 0, since `end` and the last line ending are optional.
- **`mend b --edited > b` empties the batch and exits 0.** README.md warns of it, but the program takes
  the empty file for a good batch, and says nothing.
- **A wrong subtotal within one report passes both checks.** For `group Sales`, `row 1`, `group Stock`,
  `row 2`, `subtotal`, `total`, `end`, the old writer's subtotal is 3.00, and should be 2.00. `mend` finds
  nothing to mend. `compare` lists the page, but exits 0. If a row and a `new-page` come above all that,
  only the missing "Carried forward" is quoted, and the subtotal is never shown.
- **A `new-page` right under a heading moves the heading too,** and makes no break if nothing is above
  the heading. This is the first open question in NOTES.md. No row or sum changes.
- **Without main.foreign, the exit code is 2,** which README.md gives for bad input. The message is clear.

### What was tried
- 2,278 random batches against a separate model of both writers, with no difference. They had new-pages,
  resets, empty groups, 6-line pages, amounts that cancel, labels such as "Total" and "eject", and CR LF.
  This checked `print`, `print --old`, the pages, fewest globals and blamed lines of `compare`, the
  spoiled reports of `mend`, and that an edited batch prints the same and needs no more mending.
- About 40 spellings of an amount, the 64-bit limits, odd Unicode, a byte-order mark and bad UTF-8.
- An empty batch, a batch given twice, links, the program piped into itself, bad orders, and a full or
  closed output.
- Size: 3 million rows print in 2.5 s, and 1 GB of text in 6 s. 20,000 small reports print in 19 s.
  `mend` takes 56 s on 1,000 untidy reports of 100 rows.
