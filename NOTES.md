# Notes

## Open questions about the spec
None.

## Rules that must always hold
1. In the replacement, a report is identical whatever was printed before it.
2. In the replacement, a heading is never left alone at the foot of a page.
3. In the replacement, the total carried forward exactly matches the total brought forward on the next
   page, and it's the sum of the rows printed so far. A subtotal is the sum of its group's rows, and the
   total is the sum of all rows.
4. In the replacement, no row or heading is lost, repeated or moved, and adding or removing a `new-page`
   changes no row, subtotal or total.
5. In the replacement, no page is longer than the paper, or has only its title and carried totals. A
   page is broken only at a `new-page`, or when its next line, with any heading, doesn't fit above the
   carried total.
6. The replacement's columns look just as the old writer's do.
7. Every page that an earlier report changed is reported, with the earlier calls behind it, and no fewer
   globals than those named give the page. A report whose leftovers made no difference isn't blamed, and
   nor is a call whose effect a reset has cleared.
8. A reset puts one global back to its starting value and prints nothing, and the replacement ignores it.
9. In a batch that `mend` has edited, no order of any number of reports changes a page in the old writer,
   and `mend` finds nothing more to mend. Every edit is needed: without it, its report still leaves a
   global behind.
10. Mending changes nothing that the replacement prints. It changes nothing that the old writer prints
    for a report alone, except to add a missing last form feed. `mend --edited` keeps every byte of the
    batch that it doesn't mend, and writes no file.
11. An amount that isn't spelled as README.md says is refused, and one that's accepted is printed at
    just that value.
12. Output that was cut short never ends with exit code 0 or 1.

## Other rules
- The batch format, the page layout and the old writer's source are settled. Nothing in legacy/ is mended.
- The last line of every page is kept for the carried total, even on the last page, as in the old writer.
- In the replacement, a group with no rows and no subtotal prints "(no entries)", and the last page
  is fed out even with no `end`.
- In the replacement, a `new-page` makes no second break where the page was full, and no break if it
  would take along a heading that has nothing above it. An empty group's "(no entries)" stays with its
  heading, above a `new-page` that follows the heading.
- A setting under a row or a `new-page` is refused at the setting's line.
- A report with no body and no total prints nothing. Its title, if left out, is its name.
- Text that's too wide for its column pushes the line out, and is never cut.
- A page is at least 6 lines, and a width is 1 to 1000. A batch's amounts, without their signs, must
  add up to no more than the old writer's 64 bits of cents.
- A line ends with LF or CR LF. Any other line ending within a line is refused, even in a comment.
- Report names are unique and have no comma. An order names each report at most once.
- A batch or an order with a mistake in it is refused before anything is printed.
- `compare` counts a report's pages from the first sheet that it prints on, whatever number is printed
  there. If it runs on under an earlier report, that shared sheet is a changed page of the later one.
- Pages with the same causes are listed together, and only their first changed line is quoted. If two
  sets of globals explain a page and are equally small, just one is named.
- A setting or a heading is blamed on the last call that set it. A sum or a position is blamed on each
  call that moved it since it was last cleared, leaving out any report whose amounts cancel.
- If rows went into the subtotal because an earlier report left its group open, that `group` line is
  blamed along with them until that sum is cleared, even after `reset rw_heading`. Otherwise, blame goes
  back one step. If A's page length changes how many pages B leaves in the page number, a later report's
  page number is blamed on B, and B's own changed pages on A.
- `mend` gives a report's resets in the order that README.md lists them. A setting that's set to its
  default needs no reset, and nor do amounts that cancel.
- A spoils B if `compare --order A,B` finds a changed page. `mend` lists the report that spoils the
  most first. Ties, and the names of the spoiled reports, go in batch order.
- A line that `mend --edited` adds isn't indented, and ends as the batch's first line does. A last line
  with no ending gets that ending only if a line is added after it.
