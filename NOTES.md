# Notes

## Open questions about the spec
- The spec gives no input, page layout or old source, so all three are this project's own. If the real
  C writer turns up, it goes in legacy/, and the list of globals that are watched has to follow it.
- Is a heading "alone" if just one line is under it? Here it isn't: one line is enough.

## Rules that must always hold
1. In the replacement, a report is identical whatever was printed before it.
2. A heading is never left alone at the foot of a page.
3. The total carried forward exactly matches the total brought forward on the next page, and it's the
   sum of the rows printed so far.
4. No row is lost, repeated or moved by a page break, and no page is longer than the paper.
5. The replacement's columns look just as the old writer's do.
6. Every page that an earlier report changed is reported, with the earlier calls behind it, and a
   report whose leftovers made no difference isn't blamed.
