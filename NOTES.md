# Notes

## Open questions
- **Should a documented date outrank a recollection?** Today it doesn't. Trusting the document would
  say that one narrator is wrong, and perhaps that another is right. So a document that's
  contradicted is set aside with the recollection, until the archivist comments one of them out.
- **How loose is "two years before"?** People round, so it's taken as more than one year and less
  than three. A tighter reading would rule out dates that the narrator may have meant.
- **When are the seasons?** They're whole months, with spring from March to May. A northern winter
  is longer than that, and has to be entered by its months.

## Rules that must always hold
1. A date that satisfies all the clues is never ruled out.
2. Adding a consistent clue never widens a range.
3. If the clues can't all be true, I'm shown a conflict, with the source of each clue in it.
4. A conflict is real: its clues can't all be true, and none of them is there needlessly.
5. The command never decides which narrator is right. The timeline leaves room for each of them,
   however many others disagree and whoever was entered first.
6. The clues printed behind a bound are enough to give that bound.
7. A line that I typed is never skipped in silence.
