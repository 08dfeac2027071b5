# Notes

## Open questions
None.

## Rules that must always hold
1. A date that satisfies all the clues is never ruled out.
2. Adding a consistent clue, which is one that's in no listed conflict, never widens a range.
3. If the clues can't all be true, I'm shown a conflict, with the source of each clue in it.
4. A conflict is real: its clues can't all be true, and none of them is there needlessly. Without any
   one of its recollections, its others agree with everything that stands.
5. The command never decides between narrators whom the standing documents allow. The timeline leaves
   room for each of them, however many others disagree and whoever was entered first.
6. The reasons printed behind a bound are enough to give that bound.
7. A line that I typed is never skipped in silence.
8. Where lines are named as the place to look for a slip, they're exactly the lines of that conflict
   without which the clues about its events agree. So if one mistyped line is all that's wrong, it's
   among them.
9. Naming a line changes nothing else: not the timeline, the clues set aside, the conflicts listed
   or the exit code.
10. The documented clues that *stand* are those that would be kept if the documented clues were the
    whole file. The timeline always uses them. Every other clue is a *recollection*, and is set aside
    just when it's in a listed conflict.
11. No unmarked clue, however many agree with it, changes which documented clues stand or takes a range
    outside what they alone give.
12. A file with no marks gets exactly the report that it got before there were marks, as quickly.
    Likewise for a file with no dates joined by `or`. The refusals in README.md, and its rules for
    matching names, outrank both.
13. Dates joined by `or` allow just the days that are in one of them. A day between them is ruled out,
    though the event's one range may run across it.
14. Where the clues agree, the order in which a clue gives its dates changes no range.
15. A phrase that README.md refuses never yields a timeline.
16. Retyping a name in a way that matches changes no range and no conflict.

## Other rules
The owner has settled these:
- Overlapping conflicts needn't all be found, and names may break ties in the search, since every
  narrator has room either way.
- One mistake may undate much of a project. The remedy is to name the lines to check.
- A new clue that fits the timeline can still be in a conflict, and so undate an event, if a narrator
  would otherwise be made out to be wrong.
- The program never takes a source for a document, or trusts it more, on its own judgment. Only
  `(documented)` at the end of a clue, after a space, marks it, and it marks that clue alone.
- Where different documents would show the same recollections to conflict, one such conflict is listed.
- "Two years" is more than one and less than three, and seasons are whole months.
- `Ann (tape 1), side B:` is a bad line.

And these are the program's own:
- Dates are Gregorian, in Python's years 1 to 9999, and a year needs four digits.
- `winter 1952`, `1911-12` and `in October 29` are refused, since each can be read in two ways.
- `the 1900s` may be a decade or a century, and neither is ruled out. So `in the 1900s` runs to 1999,
  and `after the 1900s` starts in 1910.
- As a number, `2 or 5` means 2 to 5.
- Each date beside an `or` is read by itself, so `in spring 1952 or 1953` allows all of 1953.
- A comma doesn't stand for `or`, so `in 1951, 1952 or 1953` is a bad line.
- Someone born on February 29 has a birthday on March 1 in other years.
- An event can't be dated from itself, even under another spelling that matches.
- Parentheses after a source have to be closed, and no word may follow them. So `Ann (Roy) Hill` is
  refused, since `Hill` could belong to the name or to the citation.
- Characters that can't be seen, such as soft hyphens, joiners and byte-order marks, are ignored and
  aren't printed.
- "The", "of" and commas after words are ignored in a phrase, apart from the comma that README.md
  refuses. Numbers up to twelve may be words.
- If any line is bad, all the bad lines are reported and no timeline is printed.
- A side of a range is open unless some date limits it, directly or through other events.
- A bound that's counted from the start or the end of the calendar says so, above its clues.
- The timeline is in order of earliest day, or of latest day where there's no earliest. Undated
  events come last.
- Conflicts that share a recollection are shown under one number, with sources in alphabetical order.
- Conflicts are in order of their first lines, then their second and so on, counting standing clues.
  Numbers are in the order of their first conflicts.
- Which documents are shown against some recollections goes by their words, and not by their lines.
  One that relates two events is only shown if those that date one event aren't enough.
