# Notes

## Open questions about the spec
- The spec gives no input, page layout or old source, so all three are this project's own. If the real
  C writer turns up, it goes in legacy/, and the list of globals that are watched has to follow it.
- Is a heading "alone" if just one line is under it? Here it isn't: one line is enough.
- Which "different orders"? Here, every ordered pair and the whole batch both ways, or those that the
  user gives. A fault that needs three reports in some other order shows only with `--order`.
- Should a wrong page number or line position also be blamed on the report whose page length moved it?
  Here it's blamed only on the report that left it uncleared, since an `end` there cures it.

## Rules that must always hold
1. In the replacement, a report is identical whatever was printed before it.
2. A heading is never left alone at the foot of a page.
3. The total carried forward exactly matches the total brought forward on the next page, and it's the
   sum of the rows printed so far.
4. No row or heading is lost, repeated or moved. No page is longer than the paper, or is broken while
   its next line, with any heading, still fits above the carried total.
5. The replacement's columns look just as the old writer's do.
6. Every page that an earlier report changed is reported, with the earlier calls behind it, and a
   report whose leftovers made no difference isn't blamed. No fewer globals than those named give the page.
7. In the replacement, a subtotal is the sum of its group's rows, and the total is the sum of all rows.
8. Output that was cut short never ends with exit code 0 or 1.

## Other rules
- The last line of every page is kept for the carried total, even on the last page, as in the old writer.
- A group that runs over has its heading repeated, with "(continued)".
- In the replacement, a group with no rows and no subtotal prints "(no entries)", and the last page
  is fed out even with no `end`.
- A report with no body and no total prints nothing. Its title, if left out, is its name.
- Text that's too wide for its column pushes the line out, and is never cut.
- A page is at least 6 lines, a width is 1 to 1000, and an amount has at most two decimal places. A
  batch's amounts, without their signs, must add up to no more than the old writer's 64 bits of cents.
- An amount may also be spelled as `+10`, `10.`, `10.000` or `1e1`, if it comes to whole cents.
- A line ends with LF or CR LF. Any other line ending within a line is refused, even in a comment.
- Report names are unique and have no comma. An order names each report at most once.
- A batch or an order with a mistake in it is refused before anything is printed.
- `compare` counts a report's pages from the first sheet that it prints on, whatever number is printed
  there. If it runs on under an earlier report, that shared sheet is a changed page of the later one.
- Pages with the same causes are listed together, and only their first changed line is quoted.
- If two sets of globals explain a page and are equally small, just one is named.
- A setting or a heading is blamed on the last call that set it. A sum or a position is blamed on each
  call that moved it since it was last cleared, leaving out any report whose amounts cancel.
- If rows went into the subtotal because an earlier report left its group open, that `group` line is
  blamed along with them.
- Otherwise, blame goes back one step. If A's page length changes how many pages B leaves in the page
  number, a later report's page number is blamed on B, and B's own changed pages on A.
