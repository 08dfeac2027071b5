# Reviews

## 2027-01-08, after dates joined by `or`
No bug found.

### What I tried
- About 70 phrases at the edges of the rules, and 300,000 lines of jumbled words. Nothing crashed, and
  each kind of `or` that the ticket refuses was refused.
- Accents, wide scripts, very long citations and control characters. An empty file, a folder, a link, a
  pipe, a full disk, and the report piped back in.
- 500 new drawn files against the second solver in test/. Another 1,000, most with `or` and some with
  marks, where I shuffled the lines, reversed the dates and added a clue. The only surprise
  was item 4 below.
- 400 small tangles, many of them circles, each added to a project of 2,500 clues. All took under 2 s.
  100 projects of life stories, with up to ten slips each, all took under 8 s. So did 1,000 narrators
  who disagree about one event, and 50,000 who agree.

### For the owner to decide
README.md, NOTES.md or the ticket allows each of these, but each could mislead an archivist or hold
one up. I saw them all.

1. **Names that look alike can hide a conflict.** This gives two events, and `No conflicts.`

       A: [St. Mary's burned] in 1952
       B: [St.Mary's burned] in 1953

   So does `[Jean-Paul left]`, once with a plain hyphen and once with a non-breaking one (U+2011).
   NOTES.md says that a misspelled name is a new event. It also says that names match whatever their
   spacing, which is true of extra spaces but not of a missing one. Should such names match, or bring
   a warning?

2. **`in spring 1952 or 1953` allows all of 1953,** though the narrator very likely meant one of two
   springs. With `Bob: [a] in November 1953` beside it, the report gives November 1953 and
   `No conflicts.` Likewise `on 3 May 1952 or 1953` runs to 1953-12-31. Other phrases that can be read
   in two ways are refused. Should these be?

3. **`at least` gives a whole unit away.** `[a] at least a year after [b]` doesn't conflict with
   `[a] the day after [b]`. That follows from "give or take less than one unit", but a narrator who
   says "at least" has perhaps allowed for that already.

4. **Where conflicts overlap, the order of a clue's dates can change a range.**

       Ann: [b] in 1950 or 1954
       Ann: [a] in 1952 or 1953
       Bob: [b] in 1951
       Cy: [a] in 1952 or 1954 or 1950
       Ed: [b] the year after [a]

   This sets Cy's clue aside, and dates `a` from 1952 to 1953. With `1954 or 1950` in line 1, it sets
   Ann's line 2 aside instead, and dates `a` from 1950 to 1954. The ticket only asks for the same
   ranges where the clues agree, and each narrator has room either way.

5. **An `or` can make a conflict's explanation seem to deny the conflict.**

       Ann: [a] in 1952 or 1954
       Bob: [b] the same year as [a]
       Cy: [b] in 1953

   The report says `Without line 3, the others give [b] 1952-01-01 to 1954-12-31.` That seems to allow
   Cy's 1953, since nothing there shows that 1953 is ruled out. `documents alone give` hides such days
   too.

6. **A source that begins with `#` is a comment.** `#2 Mill ledger: [a] in 1953` is skipped without a
   word, so it doesn't conflict with `A: [a] in 1952`.

7. **One slip in a large project can take over a minute.** Line 1560 of slow/slips.py took 32 s among 10,158
   clues. With a true `or` clue added for each of the 4,000 events, it took 98 s, and listed 5,104
   conflicts in place of 1,839. Other runs shared the machine.

8. **A long chain makes a huge report,** since each bound lists all the clues behind it. 1,000 events,
   each `after` the last and with only the ends dated, printed 47 MB. 4,000 printed 787 MB.
