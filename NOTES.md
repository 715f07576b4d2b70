# Notes

## Open questions about the spec
None.

## Rules that must always hold
1. In the replacement, a report is identical whatever was printed before it.
2. A heading is never left alone at the foot of a page.
3. The total carried forward exactly matches the total brought forward on the next page, and it's the
   sum of the rows printed so far.
4. No row or heading is lost, repeated or moved. No page is longer than the paper, or is broken while
   its next line, with any heading, still fits above the carried total, except at a `new-page`.
5. The replacement's columns look just as the old writer's do.
6. Every page that an earlier report changed is reported, with the earlier calls behind it, and a
   report whose leftovers made no difference isn't blamed. No fewer globals than those named give the page.
7. In the replacement, a subtotal is the sum of its group's rows, and the total is the sum of all rows.
8. Output that was cut short never ends with exit code 0 or 1.
9. A reset puts one global back to its starting value and prints nothing, and the replacement ignores
   it. No global's value is blamed on a call whose effect a reset has cleared.
10. In a batch that `mend` has edited, no order of any number of reports changes a page in the old
    writer, and `mend` finds nothing more to mend.
11. Mending changes nothing that the replacement prints. It changes nothing that the old writer prints
    for a report alone, except to add a missing last form feed.
12. Every edit is needed: without it, its report still leaves a global behind.
13. `mend --edited` keeps every byte of the batch that it doesn't mend, and writes no file.
14. In the replacement, `new-page` never makes a page that has only its title and carried totals.
15. Adding or removing a `new-page` changes no row, subtotal or total.
16. `new-page` makes no difference to the answers for a batch that doesn't use it, except that the
    message for an unknown word lists it.
17. An amount that isn't spelled as README.md says is refused, and one that's accepted is printed at
    just that value.

## Other rules
- The batch format, the page layout and the old writer's source are settled. Nothing in legacy/ is mended.
- The last line of every page is kept for the carried total, even on the last page, as in the old writer.
- A group that runs over has its heading repeated, with "(continued)".
- In the replacement, a group with no rows and no subtotal prints "(no entries)", and the last page
  is fed out even with no `end`.
- In the replacement, `new-page` ends the page with an ordinary break. It does nothing if its report
  prints nothing above it or nothing under it, and never adds a second break where there is one already.
- In the replacement, a `new-page` between a heading and its first row or subtotal ends the page above
  the heading. If nothing is above the heading, there's no break.
- An empty group's "(no entries)" stays with its heading, above a `new-page` that follows the heading.
- In the old writer, `new-page` makes the same call as `eject`, so it prints no "Carried forward".
- A `new-page` above a setting is refused at the setting's line, as a row there is.
- A report with no body and no total prints nothing. Its title, if left out, is its name.
- Text that's too wide for its column pushes the line out, and is never cut.
- A page is at least 6 lines, and a width is 1 to 1000. A batch's amounts, without their signs, must
  add up to no more than the old writer's 64 bits of cents.
- A line ends with LF or CR LF. Any other line ending within a line is refused, even in a comment.
- Report names are unique and have no comma. An order names each report at most once.
- A batch or an order with a mistake in it is refused before anything is printed.
- `compare` counts a report's pages from the first sheet that it prints on, whatever number is printed
  there. If it runs on under an earlier report, that shared sheet is a changed page of the later one.
- Pages with the same causes are listed together, and only their first changed line is quoted.
- If two sets of globals explain a page and are equally small, just one is named.
- A setting or a heading is blamed on the last call that set it. A sum or a position is blamed on each
  call that moved it since it was last cleared, leaving out any report whose amounts cancel.
- If rows went into the subtotal because an earlier report left its group open, that `group` line is
  blamed along with them until that sum is cleared, even after `reset rw_heading`.
- Otherwise, blame goes back one step. If A's page length changes how many pages B leaves in the page
  number, a later report's page number is blamed on B, and B's own changed pages on A.
- A report needs mending if, printed alone, it leaves any of the nine globals off its starting value.
  So a setting that's set to its default needs no reset, and nor do amounts that cancel.
- `mend` gives a report's `end` first, and then its resets, in the order that README.md lists them. An
  added `end` goes after the last call that isn't a reset, and an added reset after the last call.
  Only an `eject` is changed to `end`, and never a `new-page`.
- A spoils B if `compare --order A,B` finds a changed page. `mend` lists the report that spoils the
  most first. Ties, and the names of the spoiled reports, go in batch order.
- A line that `mend --edited` adds isn't indented, and ends as the batch's first line does. A last line
  with no ending gets that ending only if a line is added after it.
