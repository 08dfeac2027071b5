# Recollect

Recollect helps an archivist to date the events in oral history interviews. Narrators say things like
"the spring after the mill closed", and you type each of those as a *clue*, along with any dates that
you know. Recollect prints a timeline with the earliest and latest date of each event, and the clues
behind them. Where recollections conflict, it sets them side by side, and never decides who is right.

## A first timeline
To build the program you need Stet, a C compiler, and Python 3.11 or later, whose `calendar` module
supplies the months and weekdays. Keep the `.foreign` folder that's built beside the program.

    stet build -o tmp/recollect

Give it the name of a file of clues, or else type them on standard input:

    tmp/recollect <<'END'
    Newspaper: [the mill closed] on 17 October 1952
    Agnes (tape 1): [we moved] the spring after [the mill closed]
    END

That prints this report:

    TIMELINE

    1952-10-17: the mill closed
        both      line 1, Newspaper: [the mill closed] on 17 October 1952

    1953-03-01 to 1953-05-31: we moved
        both      line 1, Newspaper: [the mill closed] on 17 October 1952
                  line 2, Agnes (tape 1): [we moved] the spring after [the mill closed]

    No conflicts.

Under each event are the clues behind its `earliest` bound, its `latest` bound or `both`. Its other
clues are marked `also`. Both ends of a range are possible, but a season, a weekday or an `or` may
rule out days between them.

## Writing clues
Each line has a source, an optional citation in parentheses, a colon, and a clue. Events go in square
brackets, and the same name always means the same event, so a misspelled name makes a new one. Capitals
don't matter, and a phrase ignores the words `the` and `of`. A line that begins with `#` is a comment.

| `[event]` and then | Means |
|-|-|
| `on 1952-10-17`, `on 17 October 1952`, `on October 17, 1952` | that day |
| `in October 1952`, `in spring 1953`, `in winter 1951-52`, `in 1952`, `in the 1950s` | any day in it |
| `in 1952 or 1953`, `on 3 May 1952 or on 10 May 1952 or in June 1952` | any day in one of them |
| `before 1952`, `after March 1952` | before it began, or after it ended |
| `between 1950 and June 1952` | from the start of one to the end of the other |
| `in spring`, `in May`, `in November to March`, `on a Sunday`, `on 25 December` | in any year |
| `before [other]`, `after [other]` | on an earlier or a later day |
| `the same day as [other]`, and likewise `month` or `year` | by the calendar |
| `the year after [other]`, `the month before [other]`, `the day after [other]` | the next or the previous one on the calendar |
| `the spring after [other]`, or any season, month or weekday | the first one that began after it |
| `the spring before [other]` | the last one that ended before it |
| `two years before [other]`, `3 weeks after [other]`, and likewise `days` or `months` | give or take less than one unit, so two years is more than one and less than three, and days are exact |
| `at age 7 from [Agnes was born]` | from the seventh birthday until the day before the eighth |

A number can also be `2 to 4`, `two or three`, `at least 2` or `at most 4`. Spring is March to May,
summer is June to August, fall or autumn is September to November, and winter is December to
February.

If the program can't read a line, it prints no timeline. It lists every such *bad line*, and says what's
wrong with each. [The fine print](#the-fine-print) has the exact rules.

## Settling a first conflict
Suppose that Walter remembers the move differently:

    tmp/recollect <<'END'
    Newspaper: [the mill closed] on 17 October 1952
    Agnes (tape 1): [we moved] the spring after [the mill closed]
    Walter (tape 2): [we moved] in 1955
    END

The three clues can't all be true, so the report sets them all aside:

    TIMELINE

    undated: the mill closed
        disputed  see conflict 1

    undated: we moved
        disputed  see conflict 1

    CONFLICTS

    The timeline uses none of the clues below.

    Conflict 1
        line 2, Agnes (tape 1):      |  line 1, Newspaper:       |  line 3, Walter (tape 2):
        [we moved] the spring after  |  [the mill closed] on 17  |  [we moved] in 1955
        [the mill closed]            |  October 1952             |

        Lines 1, 2 and 3 can't all be true.
          Without line 1, the others give [the mill closed] 1954-03-01 to 1955-02-28.
          Without line 2, the others give [we moved] 1955-01-01 to 1955-12-31.
          Without line 3, the others give [we moved] 1953-03-01 to 1953-05-31.

That is a *conflict*: a set of clues that can't all be true, though they could without any one of them.
It's for you to settle. Check the three lines against their sources, put `#` before the one that you
doubt, and run the program again. With `#` before Walter's line, you get the first timeline back.

If you trust the newspaper, you can also mark its line as [documented](#documented-clues). The mill then
keeps its date while Agnes and Walter disagree.

For a longer example, run `tmp/recollect examples/mill-town.txt`, which prints
[examples/mill-town.out](examples/mill-town.out).

## What to watch out for
- Some phrases allow more than you may mean. Each date beside an `or` is read by itself, so
  `in spring 1952 or 1953` allows all of 1953. An interval may be out by nearly a whole unit, so
  `at least a year after` allows the next day.
- Where conflicts overlap, the order of a clue's dates can change what's set aside. So `in 1950 or 1954`
  may not give the same timeline as `in 1954 or 1950`.
- The rows that begin `Without line` or `documents alone give` don't show the days that an `or` rules
  out. Such a row can seem to allow the very date that's in conflict.
- A line whose source begins with `#`, such as `#2 Mill ledger:`, is a comment, so its clue isn't used.
- `Ann, tape 1:` is a different narrator from `Ann:`. Write `Ann (tape 1):` to keep them the same.
- `[I was born]` is one event, whoever says it. Write `[Ann was born]` instead.
- A long chain of events makes a huge report, since each bound lists all the clues behind it. A chain of
  1,000 events printed 47 MB.

## Documented clues
End a clue with a space and `(documented)`, in any capitalization, to let it stand against memories:

    Star (p. 1): [the mill closed] on 17 October 1952 (documented)

What counts as documented is your judgment as the archivist, and never the program's. The mark covers
that one clue, and not its source. In a citation or an event's name it means nothing, and two marks
make a bad line.

The documented clues are first weighed by themselves, as if they were the whole file. Those that
aren't set aside then *stand*, and the timeline always uses them. The others stay set aside and have
their conflicts listed, so no memory settles a quarrel between documents. Every clue that doesn't
stand is a *recollection*.

Recollections are weighed with everything that stands taken as true, and those in a listed conflict
are set aside. A memory that the documents rule out by itself takes no other memory with it.

If the standing clues limit an event by themselves, its first row says what you can catalogue without
trusting memory:

    1948-09-01 to 1948-11-30: the school opened
        documents alone give 1948-01-01 to 1948-12-31

A standing clue is shown in its conflicts like any other, perhaps under several numbers, and each of
those ends by saying that the timeline keeps it. Where different documents would show the same
recollections to conflict, one such conflict is listed. [examples/documented](examples/documented) has
some whole reports.

## Finding a mistyped line
Conflicts that share a recollection are shown under one number, and one slip can put hundreds of clues
there. So where ten or more are shown, the report may begin by saying which to check against the
tapes:

    Conflict 1
        Without any one of lines 1 and 2, the other clues about these events agree.
        That is where to look for a typing slip. It doesn't say who is right.

It takes every clue in the file that names any of that conflict's events, whether it's shown there or
not. A line of the conflict is named if, without that one line, those clues could all be true. A named
recollection stays set aside like the rest. Nothing is said if no line would be named, or if all of
them would be. Two mistakes close together may get no such help, since leaving out one still leaves
the other. [examples/slips](examples/slips) has each of these cases.

A document can be mistyped too, so standing clues count toward the ten and may be named. A named one
still stands until you mend it.

## The fine print
### What a conflict sets aside
In a file with no documented clues, the timeline uses none of a conflict's clues, whatever their
sources and however many narrators agree with one. The remaining clues leave room for each disputed
clue that's possible by itself, for each conflict less any one of its clues, and for everything that
one source says. If a source contradicts itself, they leave room for all that it says outside those
contradictions.

Where documented clues stand, the remaining clues leave room for each conflict less any one of its
recollections, and for each clue and each source's whole account, if that agrees with what stands. If a
source contradicts itself or what stands, they leave room for all that it says outside those
contradictions.

Where conflicts overlap, not every combination is listed, so settling one can bring another to light.
Which are listed, and so which clues are set aside, can depend on how the clues are phrased. Where two
clues have the same phrase, it can depend on the names of their events and sources too.

### Phrases that are refused
These relations are bad lines, since each can be read in two ways:

| In place of | Write |
|-|-|
| `in the two years after [other]`, or `in` or `on` before any count of days, weeks, months or years | `at most two years after [other]` for any time within them, or else `two years after [other]` |
| `in the year after [other]`, and likewise with `on`, `month` or `before` | `at most a year after [other]` for any time within one, or `the year after [other]` for the next on the calendar |
| `in October, after [other]`, or any comma just before the `before` or `after` | two clues, `in October` and `after [other]`, if it may be that same October, or else the phrase without its comma |

The first two are refused with or without `the`. `in the spring after`, `on the day after` and
`in the same year as` are all good, and so are commas in dates.

### Several dates in one clue
Dates joined by `or` are one clue, which says that one of them is right. They can only follow `in` or
`on`, and may come in any order, overlap or repeat. Each needs its own whole year, so
`in October or November 1952` is a bad line. `in 1952 or 1954` is shown as one range, from 1952 to 1954,
but it rules out 1953. [examples/alternatives](examples/alternatives) has some whole reports.

### When two names are the same
Names of events and of sources match whatever their capitals, and whether apostrophes and quotation
marks are straight or curly. Every hyphen or dash from U+2010 to U+2015, and the minus sign U+2212,
counts as a plain hyphen. Spaces beside a hyphen, a full stop or a comma are ignored, so `St.Mary's` is
`St. Mary's`. Other spaces between words count, though not how many, so `Jo Ann` isn't `Joann`. Accents
count too, but spaces at the ends of a name don't. An event is headed as it was first typed.

Parentheses never tell two narrators apart, so write a maiden name without them.

### Soft line breaks
A word processor's soft line break or page break doesn't end a line. It makes a bad line in the middle
of a comment, or between the start of a source's name and the colon before the first `[`, since it
could hide another line there. Anywhere else it counts as a space.

### Exit codes
The exit code is 0 if the clues agree, 1 if some conflict, 2 if the input can't be read or has bad
lines, and 3 if the output couldn't be written or Python's calendar made no sense.

## How long it takes
A project of 50,000 consistent clues takes under a second. Conflicts cost far more, since one mistake
can make a thousand of them where events are densely linked. One mistyped line usually takes a few
seconds among 3,000 clues, and half a minute or more among 10,000.

## What's proved
The proofs hold for any clues, within the years 1 to 9999. Most of them begin once the clues have been
read, and end before the report is put into words. They're about the runs that don't crash.

These things are proved about ranges:
- A date that satisfies all the clues is never ruled out.
- The timeline uses every standing clue and every clue that's in no listed conflict, and no others.
- Each end of a range is possible: the timeline's clues could all be true with the event on that day.
- The clues behind a bound aren't set aside, and are enough to give it. They may not all be needed.
- A side of a range is open just when no date limits it, directly or through other events.
- No range goes outside what the standing clues alone give.
- Using more of a file's clues never widens a range, so long as they all agree.

These are proved about conflicts:
- A conflict is found just when the clues can't all be true. That doesn't mean that every conflict is
  listed.
- Each conflict is real, and has no needless clue.
- The clues that the timeline uses can all be true. They leave room for each narrator, as described
  under [What a conflict sets aside](#what-a-conflict-sets-aside).
- Only documented clues stand. Each one does, unless it's in a listed conflict between documented clues
  that are all set aside.
- The lines to check for a slip are just those described [above](#finding-a-mistyped-line). So if lines
  are named, and one line is all that's wrong with the file, it's among them.
- Working out the ranges, the conflicts and the lines to check always ends, though perhaps not soon.

Four things are proved about reading and printing:
- A file is only accepted if each of its lines became a clue, or is blank or a comment.
- Once it's split into words, a relation that begins with `in` or `on` is never accepted with a count,
  or as `in the year after`, `in the month before` and the like.
- Dates joined by `or`, once read, allow every day that's in one of them and no other, whatever their
  order.
- Unless the output can't be written, a report is printed to its end, and the exit code says whether
  the clues can all be true.

## What's only tested
**Reading the clues** is tested, apart from what's listed above. The tests cover splitting a file into
lines, recognizing blank lines and comments, and accepting a good line. They cover reading a clue's
source, events, dates and mark, telling when two names are the same, and finding a refused comma or soft
break. What each phrase means is compared with a second calendar.

**Changes that shouldn't matter** are tried on generated files:
- Reordering the lines, changing capitals or retyping a name in a way that matches doesn't change what's
  set aside. Nor does renaming events or sources, if no phrase is repeated.
- A new line that's in no listed conflict widens nothing, even when others conflict.
- The same documented clues stand whatever unmarked clues there are, and adding a memory that they rule
  out changes nothing else that's set aside.
- Where the clues agree, retyping a clue with its dates in another order changes no range.

**Writing the report** is tested. The tests check that it shows every event and conflict, with the right
dates and sources, and doesn't list the same recollections twice with different documents. They check
the order of events, which conflicts share a number, and the rows that begin `documents alone give` or
`Without line`. On drawn files of up to seven events, the printed ranges, citations, conflicts and lines
to check are compared with a second solver, test/judge.py, which shares no code with the program.

**Size and speed** are tested on invented projects whose true dates are known, from 100 to 4,000 events.
One slip has to be named within 30 seconds among 3,001 clues about order, or among 1,000 with intervals
or without dates. On three files of 10,000 clues it has to be named within a minute, with nothing else
in the report changed. That the program doesn't crash is also only tested.

**Python's calendar** is checked on each run: its months must have 28 to 31 days, have weekdays that
follow on, and repeat every 400 years. That they're the right months is tested, for every year.

## Working on the program
These commands run the proofs and the tests. The last takes about a minute by itself, so `stet test`
leaves it out. It has the three files of 10,000 clues, and needs the program to be built.

    stet prove --thorough
    stet test --thorough --scripts
    PROGRAM=tmp/recollect slow/slips.py

[NOTES.md](NOTES.md) has the rules that must always hold. In src/, each step of a run begins in one
module:

| Module | What it does |
|-|-|
| clues.stet | It reads the file into an archive, in which each clue has become a few constraints. |
| narrowing.stet | It finds the earliest or latest dates that some constraints allow. |
| conflicts.stet | It searches for conflicts. What it promises of them is in findings.stet. |
| timeline.stet | It works out each event's range from the clues that are kept. |
| report.stet | It writes the timeline, and has disputes.stet write the conflicts. |
