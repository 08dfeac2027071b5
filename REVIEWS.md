# Reviews

## 2027-01-08, after dates joined by `or`
No bug found.

### What I tried
- About 70 phrases at the edges of the rules, and 300,000 lines of jumbled words. Nothing crashed, and
  each kind of `or` that the ticket refuses was refused.
- Accents, wide scripts, very long citations and control characters. An empty file, a folder, a link, a
  pipe, a full disk, and the report piped back in.
- 500 new drawn files against the second solver in test/. Another 1,000, most with `or` and some with
  marks, where I shuffled the lines, reversed the dates and added a clue. The only surprise
  was item 4 below.
- 400 small tangles, many of them circles, each added to a project of 2,500 clues. All took under 2 s.
  100 projects of life stories, with up to ten slips each, all took under 8 s. So did 1,000 narrators
  who disagree about one event, and 50,000 who agree.

### For the owner to decide
README.md, NOTES.md or the ticket allows each of these, but each could mislead an archivist or hold
one up. I saw them all.

1. **Names that look alike can hide a conflict.** This gives two events, and `No conflicts.`

       A: [St. Mary's burned] in 1952
       B: [St.Mary's burned] in 1953

   So does `[Jean-Paul left]`, once with a plain hyphen and once with a non-breaking one (U+2011).
   NOTES.md says that a misspelled name is a new event. It also says that names match whatever their
   spacing, which is true of extra spaces but not of a missing one. Should such names match, or bring
   a warning?

2. **`in spring 1952 or 1953` allows all of 1953,** though the narrator very likely meant one of two
   springs. With `Bob: [a] in November 1953` beside it, the report gives November 1953 and
   `No conflicts.` Likewise `on 3 May 1952 or 1953` runs to 1953-12-31. Other phrases that can be read
   in two ways are refused. Should these be?

3. **`at least` gives a whole unit away.** `[a] at least a year after [b]` doesn't conflict with
   `[a] the day after [b]`. That follows from "give or take less than one unit", but a narrator who
   says "at least" has perhaps allowed for that already.

4. **Where conflicts overlap, the order of a clue's dates can change a range.**

       Ann: [b] in 1950 or 1954
       Ann: [a] in 1952 or 1953
       Bob: [b] in 1951
       Cy: [a] in 1952 or 1954 or 1950
       Ed: [b] the year after [a]

   This sets Cy's clue aside, and dates `a` from 1952 to 1953. With `1954 or 1950` in line 1, it sets
   Ann's line 2 aside instead, and dates `a` from 1950 to 1954. The ticket only asks for the same
   ranges where the clues agree, and each narrator has room either way.

5. **An `or` can make a conflict's explanation seem to deny the conflict.**

       Ann: [a] in 1952 or 1954
       Bob: [b] the same year as [a]
       Cy: [b] in 1953

   The report says `Without line 3, the others give [b] 1952-01-01 to 1954-12-31.` That seems to allow
   Cy's 1953, since nothing there shows that 1953 is ruled out. `documents alone give` hides such days
   too.

6. **A source that begins with `#` is a comment.** `#2 Mill ledger: [a] in 1953` is skipped without a
   word, so it doesn't conflict with `A: [a] in 1952`.

7. **One slip in a large project can take over a minute.** Line 1560 of slow/slips.py took 32 s among 10,158
   clues. With a true `or` clue added for each of the 4,000 events, it took 98 s, and listed 5,104
   conflicts in place of 1,839. Other runs shared the machine.

8. **A long chain makes a huge report,** since each bound lists all the clues behind it. 1,000 events,
   each `after` the last and with only the ends dated, printed 47 MB. 4,000 printed 787 MB.

## 2027-01-08, a second review of the same code
Two bugs found.

### Bugs, worst first
1. **`in the two years after` rules out the first of those years, without warning.**

       Star: [the mill closed] on 17 October 1952
       Agnes: [we moved] in the two years after [the mill closed]

   *The right answer:* Agnes says that they moved at some time in those two years, so the range has to
   cover 1952-10-18 to 1954-10-17. SPEC.md says that a date that satisfies all the clues is never
   ruled out. It would also be right to refuse the line, as `within two years after` and
   `during the two years after` are refused, since README.md's table doesn't have this phrase.

   *What it did:* it gave `1953-10-18 to 1955-10-16: we moved`, said `No conflicts.` and exited with 0.
   Adding `Walter: [we moved] in spring 1953`, who agrees with Agnes, gives
   `Lines 1, 2 and 3 can't all be true.` and undates both events. Other units go wrong too, and so
   does `before`:

   | Agnes's phrase | Has to cover | The program gave |
   |-|-|-|
   | `in the 10 years after` | 1952-10-18 to 1962-10-17 | 1961-10-18 to 1963-10-16 |
   | `in the six months before` | 1952-04-17 to 1952-10-16 | 1952-03-18 to 1952-05-16 |
   | `in the 3 days after` | 1952-10-18 to 1952-10-20 | 1952-10-20 |

2. **One `before` typed for `after` takes over four minutes among 3,001 clues,** where narrators mostly
   say what came after what. This prints a project of 300 events, with 300 narrators who each put ten
   of them in order. The last line is the slip.

       import random
       r = random.Random(1)
       for e in range(300):
           print(f"Register: [e{e}] in the 1950s")
       for n in range(300):
           s = sorted(r.sample(range(300), 10))
           for a, b in zip(s, s[1:]):
               print(f"N{n}: [e{b}] after [e{a}]")
       print("X: [e297] before [e2]")

   *The right answer:* the report in under a minute. The ticket "Help me find one mistyped line, and
   sooner" called 274 s for such a slip a fault, in a file over three times as long. README.md gives
   1 to 2 s for it among 2,500 clues. It does allow roughly a second for each circle, but doesn't say
   that one slip can make hundreds of them.

   *What it did:* two runs took 269 s and 273 s of processor time, to list 541 conflicts. It named the
   right line. With 100 for each 300, and `e97` for `e297`, 1,001 clues took 101 s. For comparison,
   the large file takes 0.1 s with the slip mended. With `X: [e297] in 1951` and `Y: [e2] in 1955` in
   the slip's place, it lists 569 conflicts in 0.8 s.

### What I tried
- About 40 everyday phrasings and credits that resemble those in README.md.
- 6,773 drawn relations against a day-by-day model of README.md's table, with seasons, months, weekdays,
  ages and each unit, read from either event. Most were at the end or start of a month, in years such
  as 1582, 1752, 1900 and 2000. Every range matched.
- 300 drawn files, about half with marks, each entered twice over, and joined to an unrelated project
  with the same narrators or with others. No range changed, and the doubled files passed the second
  solver.
- The call to Python: with a `calendar.py` in the working folder, a wrong PYTHONPATH or PYTHONHOME,
  another locale, no environment, through a link, from a moved folder, and 40 runs at once. Also closed
  standard streams, odd file names and UTF-16. Each worked, or was refused with a message.
- Timings. One slip among 2,500 clues took under 3 s with the file doubled, all marked or all from one
  source. So did 20 narrators against 20 on the order of two events. One conflict along a chain took
  about 5 s for 400 events, and 40 to 46 s for 800.

### For the owner to decide
README.md or NOTES.md allows each of these, but each could mislead an archivist. I saw them all.

1. **Two more phrases are read more narrowly than they may be meant.** With the fire on 5 September 1952,
   `[we moved] in the fall, after [the fire]` gives only fall 1953, since the comma is ignored. With the
   fire on 5 January 1952, `in the year after [the fire]` gives only 1953, though it may mean the next
   twelve months. Should these be refused?

2. **A soft line break can hide a bad line in the next one's source.** `Ann: we moved in 1953` is a bad
   line. Follow it with a soft break (U+000B or U+2028) and `Bob: [we moved] in 1952`, and the report
   gives 1952 and `No conflicts.`, from a source named `Ann: we moved in 1953 Bob`. Should a soft break
   be refused here, as it is in a comment?

3. **A citation without parentheses makes a new narrator,** so the timeline needn't leave room for all
   that Ann says. This keeps Di's line, which contradicts Ann's two together. With `Ann:` on both,
   Di's is set aside.

       Ann, tape 1: [a] in 1952
       Ann, tape 2: [b] in 1952
       Bob: [a] in 1950
       Cy: [b] in 1955
       Di: [b] at least 3 years after [a]

4. **`[I was born]` is one event, whoever says it.** After `Ann: [I was born] in 1920`, the line
   `Bob: [I left school] at age 14 from [I was born]` dates Bob's leaving from Ann's birth. Should a
   name with `I` or `my` bring a warning when two sources use it?
