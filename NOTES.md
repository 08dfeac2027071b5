# Notes

## Open questions
None.

## Rules that must always hold
1. A date that satisfies all the clues is never ruled out.
2. Adding a consistent clue, which is one that's in no listed conflict, never widens a range.
3. If the clues can't all be true, a conflict is shown, with the source of each clue in it. Every
   conflict is real, and has no needless clue: without any one of its recollections, its others agree
   with everything that stands.
4. The command never decides between narrators whom the standing documents allow. The timeline leaves
   room for each of them, however many others disagree and whoever was entered first.
5. The documented clues that *stand* are those that would be kept if they were the whole file. The
   timeline always uses them, so no unmarked clues, however many, change which ones stand or take a
   range outside what they alone give. Every other clue is a *recollection*, and is set aside just when
   it's in a listed conflict.
6. The reasons printed behind a bound are enough to give that bound.
7. A typed line is never skipped in silence, and a phrase that README.md refuses never yields a timeline.
8. Lines that are named as the place to look for a slip are exactly those of that conflict without
   which the clues about its events agree, so a lone mistyped line is among them. Naming them changes
   nothing else in the report, nor the exit code.
9. Dates joined by `or` allow just the days that are in one of them, though the event's one range may
   run across others. Where the clues agree, the order of those dates changes no range.
10. Retyping a name in a way that matches changes no range and no conflict.

## Other rules
The owner has settled these:
- One mistake may undate much of a project. The remedy is to name the lines to check.
- A new clue that fits the timeline can still be in a conflict, and so undate an event, if a narrator
  would otherwise be made out to be wrong.
- No word may follow the parentheses after a source, since it could belong to the name or to the
  citation. So `Ann (tape 1), side B:` is a bad line, and likewise `Ann (Roy) Hill:`.

And these are the program's own:
- Dates are Gregorian, in Python's years 1 to 9999, and a year needs four digits.
- `winter 1952`, `1911-12` and `in October 29` are refused, since each can be read in two ways.
- `the 1900s` may be a decade or a century, and neither is ruled out. So `in the 1900s` runs to 1999,
  and `after the 1900s` starts in 1910.
- As a number, `2 or 5` means 2 to 5.
- A comma doesn't stand for `or`, so `in 1951, 1952 or 1953` is a bad line.
- Someone born on February 29 has a birthday on March 1 in other years.
- An event can't be dated from itself, even under another spelling that matches.
- Parentheses after a source have to be closed.
- Characters that can't be seen, such as soft hyphens, joiners and byte-order marks, are ignored and
  aren't printed.
- A comma after a word is ignored in a phrase, apart from the one that README.md refuses.
- Numbers up to twelve may be words.
- A bound that's counted from the start or the end of the calendar says so, above its clues.
- The timeline is in order of earliest day, or of latest day where there's no earliest. Undated
  events come last.
- The sources under a conflict's number are in alphabetical order.
- Conflicts are in order of their first lines, then their second and so on, counting standing clues.
  Numbers are in the order of their first conflicts.
- Which documents are shown against some recollections goes by their words, and not by their lines.
  One that relates two events is only shown if those that date one event aren't enough.
