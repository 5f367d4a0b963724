# Notes

## Open questions about the spec
- **What if no column break can obey the tables?** A paragraph may begin with 。, and a run of ！
  may be longer than a column. The text is never changed to suit the paper, so such a mark is kept
  off the edge by leaving the top square (or the bottom one) blank. The export counts those places.
- **Does an opening bracket at the end of a paragraph "end a column"?** Only if it would be in the
  bottom square, and then it moves to the next column. Higher up, it stays where it was typed.
- **Which marks may hang?** Printers hang only commas and full stops. The spec says that each
  exception uses the chosen rule, so here any mark that may not start a column hangs, two at most,
  as in 。」. A longer run is pushed, and so is an opening bracket, which has nowhere to hang.

## Rules that must always hold
1. A mark that may not start a column is never at the top of one, and a mark that may not end a
   column is never at the foot of one.
2. Such a mark hangs if I chose hanging, and is pushed if I chose pushing. No square is wasted.
3. A pronunciation guide stays beside its word, whatever I edit and wherever the column ends.
4. Changing the grid never changes my text.
5. Every character that I wrote is on the paper once and in order, and the export says how many
   sheets that takes.
6. The caret goes the way that the arrow points.
7. My writing isn't lost: what I save opens again as it was, and quitting doesn't discard it unasked.
