# Notes

## Open questions
- **Where conflicts overlap, should every clue that's in any of them be set aside?** Today the
  search stops once there's room for every narrator, so which conflicts it finds depends on the order
  in which it tries the clues. That order goes by their phrases, never by their lines. But between
  clues with the same phrase it goes by the events' names and then the sources', so there renaming
  can still change whose clues are set aside. The rules below hold either way. Finding every
  conflict would end that, but can take exponential time, and would leave many more events undated.
- **Should one mistake be able to undate most of a project?** Today it can, since every clue of
  every conflict that's found is set aside. In test/large.py's project, adding one clue with `before`
  for `after` made 491 conflicts and left 786 of 1,000 events undated. That line was in every
  conflict. Saying so would lead the archivist to it, but would come close to deciding who's wrong.
- **Once there's a conflict, what's a consistent clue?** Today it's one that isn't set aside. Say
  that Ann puts [a] in 1952, Bob puts it in 1953, and a register puts [b] in 1952. Adding "[b] the same
  year as [a]" fits the timeline, but undates [b], since Bob would otherwise be made out to be wrong.
  The alternative is to keep [b]'s date, which trusts the register over the others.
- **Should a documented date outrank a recollection?** Today it doesn't. Trusting the document would
  say that one narrator is wrong, and perhaps that another is right. So a document that's
  contradicted is set aside with the recollection, until the archivist comments one of them out.
- **How loose is "two years before"?** People round, so it's taken as more than one year and less
  than three. A tighter reading would rule out dates that the narrator may have meant.
- **When are the seasons?** They're whole months, with spring from March to May. A northern winter
  is longer than that, and has to be entered by its months. And "the spring after" a day in early
  March is next year's, though a narrator may mean the one that had just begun.

## Rules that must always hold
1. A date that satisfies all the clues is never ruled out.
2. Adding a consistent clue never widens a range.
3. If the clues can't all be true, I'm shown a conflict, with the source of each clue in it.
4. A conflict is real: its clues can't all be true, and none of them is there needlessly.
5. The command never decides which narrator is right. The timeline leaves room for each of them,
   however many others disagree and whoever was entered first.
6. The reasons printed behind a bound are enough to give that bound.
7. A line that I typed is never skipped in silence.

## Other rules
- Dates are Gregorian, in Python's years 1 to 9999, and a year needs four digits.
- `winter 1952`, `1911-12` and `in October 29` are refused, since each can be read in two ways.
- `the 1900s` may be a decade or a century, and neither is ruled out. So `in the 1900s` runs to 1999,
  and `after the 1900s` starts in 1910.
- `2 or 5` means 2 to 5.
- Someone born on February 29 has a birthday on March 1 in other years.
- An event can't be dated from itself.
- Parentheses after a source have to be closed, and no word may follow them. So `Ann (Roy) Hill` is
  refused, since `Hill` could belong to the name or to the citation.
- Names of events and sources match whatever their case and spacing, and whether an apostrophe or a
  quotation mark is straight or curly. Accents count. A misspelled name is a new event.
- Characters that can't be seen, such as soft hyphens, joiners and byte-order marks, are ignored and
  aren't printed.
- "The", "of" and commas after words are ignored in a phrase. Numbers up to twelve may be words.
- A soft line break or a page break counts as a space. In the middle of a comment it makes a bad
  line, since it could hide a clue.
- If any line is bad, all the bad lines are reported and no timeline is printed.
- A side of a range is open unless some date limits it, directly or through other events.
- A bound that's counted from the start or the end of the calendar says so, above its clues.
- The timeline is in order of earliest day, or of latest day where there's no earliest. Undated
  events come last.
- Conflicts that share a clue are shown under one number, with sources in alphabetical order.
