# Recollect

Narrows the dates of events in oral history interviews, from clues such as ages, seasons and
intervals. It prints a timeline with the clues behind each bound, and sets conflicting recollections
side by side. Month boundaries and weekdays come from Python's `calendar` module.

To build it you need Stet, Python 3.11 or later, and a C compiler. Keep the `.foreign` folder that's
built beside the program.

    stet build -o tmp/recollect
    tmp/recollect examples/mill-town.txt

That prints [examples/mill-town.out](examples/mill-town.out), which has a conflict. With no file, it
reads standard input:

    tmp/recollect <<'END'
    Newspaper: [the mill closed] on 17 October 1952
    Agnes (tape 1): [we moved] the spring after [the mill closed]
    END

prints

    TIMELINE

    1952-10-17: the mill closed
        both      line 1, Newspaper: [the mill closed] on 17 October 1952

    1953-03-01 to 1953-05-31: we moved
        both      line 1, Newspaper: [the mill closed] on 17 October 1952
                  line 2, Agnes (tape 1): [we moved] the spring after [the mill closed]

    No conflicts.

Under each event are the clues behind its `earliest` bound, its `latest` bound or `both`. Its other
clues are marked `also`. Both ends of a range are possible, but a season, a weekday or an `or` may
rule out days between them.

The exit code is 0 if the clues agree, 1 if some conflict, 2 if the input can't be read or has bad
lines, and 3 if the output couldn't be written or Python's calendar made no sense.

## Writing clues
Each line has a source, an optional citation in parentheses, a colon, and a clue. Events go in
square brackets, and the same name always means the same event, whoever says it. Parentheses never
tell two narrators apart, so write a maiden name without them. A line that begins with `#` is a
comment.

A word processor's soft line break or page break doesn't end a line. It makes a bad line in the middle
of a comment, or between the start of a source's name and the colon before the first `[`, since it
could hide another line there. Anywhere else it counts as a space.

Names of events and of sources match whatever their capitals, and whether apostrophes and quotation
marks are straight or curly. Every hyphen or dash from U+2010 to U+2015, and the minus sign U+2212,
counts as a plain hyphen. Spaces beside a hyphen, a full stop or a comma are ignored, so `St.Mary's` is
`St. Mary's`. Other spaces between words count, though not how many, so `Jo Ann` isn't `Joann`. Accents
count too, and a misspelled name is a new one. An event is headed as it was first typed.

| `[event]` and then | Means |
|-|-|
| `on 1952-10-17`, `on 17 October 1952`, `on October 17, 1952` | that day |
| `in October 1952`, `in spring 1953`, `in winter 1951-52`, `in 1952`, `in the 1950s` | any day in it |
| `in 1952 or 1953`, `on 3 May 1952 or on 10 May 1952 or in June 1952` | any day in one of them |
| `before 1952`, `after March 1952` | before it began, or after it ended |
| `between 1950 and June 1952` | from the start of one to the end of the other |
| `in spring`, `in May`, `in November to March`, `on a Sunday`, `on 25 December` | in any year |
| `before [other]`, `after [other]` | on an earlier or a later day |
| `the same day as [other]`, and likewise `month` or `year` | by the calendar |
| `the year after [other]`, `the month before [other]`, `the day after [other]` | the next or the previous one on the calendar |
| `the spring after [other]`, or any season, month or weekday | the first one that began after it |
| `the spring before [other]` | the last one that ended before it |
| `two years before [other]`, `3 weeks after [other]`, and likewise `days` or `months` | give or take less than one unit, so two years is more than one and less than three, and days are exact |
| `at age 7 from [Agnes was born]` | from the seventh birthday until the day before the eighth |

A number can also be `2 to 4`, `two or three`, `at least 2` or `at most 4`. Spring is March to May,
summer is June to August, fall or autumn is September to November, and winter is December to
February.

These relations are bad lines, since each can be read in two ways:

| In place of | Write |
|-|-|
| `in the two years after [other]`, or `in` or `on` before any count of days, weeks, months or years | `at most two years after [other]` for any time within them, or else `two years after [other]` |
| `in the year after [other]`, and likewise with `on`, `month` or `before` | `at most a year after [other]` for any time within one, or `the year after [other]` for the next on the calendar |
| `in October, after [other]`, or any comma just before the `before` or `after` | two clues, `in October` and `after [other]`, if it may be that same October, or else the phrase without its comma |

The first two are refused with or without `the`. `in the spring after`, `on the day after` and
`in the same year as` are all good, and so are commas in dates.

Dates joined by `or` are one clue, which says that one of them is right. They can only follow `in` or
`on`, and may come in any order, overlap or repeat. Each needs its own whole year, so
`in October or November 1952` is a bad line. `in 1952 or 1954` is shown as one range, from 1952 to 1954,
but it rules out 1953. [examples/alternatives](examples/alternatives) has some whole reports.

## Conflicts
A conflict is a set of clues that can't all be true, though they could without any one of them. In a
file with no [documented clues](#documented-clues), the timeline uses none of them, whatever their
sources and however many narrators agree with one. The remaining clues leave room for each disputed
clue that's possible by itself, for each conflict less any one of its clues, and for everything that
one source says. If a source contradicts itself, they leave room for all that it says outside those
contradictions.

It's for you to settle a conflict: put `#` before the clue that you doubt, and run it again. Where
conflicts overlap, not every combination is listed, so settling one can bring another to light. Which
are listed, and so which clues are set aside, can depend on how the clues are phrased. Where two
clues have the same phrase, it can depend on the names of their events and sources too.

## Documented clues
End a clue with a space and `(documented)`, in any capitalization, to let it stand against memories:

    Star (p. 1): [the mill closed] on 17 October 1952 (documented)

What counts as documented is your judgment as the archivist, and never the program's. The mark covers
that one clue, and not its source. In a citation or an event's name it means nothing, and two marks
make a bad line.

The documented clues are first weighed by themselves, as if they were the whole file. Those that
aren't set aside then *stand*, and the timeline always uses them. The others stay set aside and have
their conflicts listed, so no memory settles a quarrel between documents. Every clue that doesn't
stand is a *recollection*.

Recollections are weighed with everything that stands taken as true, and those in a listed conflict
are set aside. A memory that the documents rule out by itself takes no other memory with it. The
remaining clues leave room for each conflict less any one of its recollections, and for each clue and
each source's whole account, if that agrees with what stands. If a source contradicts itself or what
stands, they leave room for all that it says outside those contradictions.

If the standing clues limit an event by themselves, its first row says what you can catalogue without
trusting memory:

    1948-09-01 to 1948-11-30: the school opened
        documents alone give 1948-01-01 to 1948-12-31

A standing clue is shown in its conflicts like any other, perhaps under several numbers, and each of
those ends by saying that the timeline keeps it. Where different documents would show the same
recollections to conflict, one such conflict is listed. [examples/documented](examples/documented) has
some whole reports.

## Finding a mistyped line
Conflicts that share a recollection are shown under one number, and one slip can put hundreds of clues
there. So where ten or more are shown, the report may begin by saying which to check against the
tapes:

    Conflict 1
        Without any one of lines 1 and 2, the other clues about these events agree.
        That is where to look for a typing slip. It doesn't say who is right.

It takes every clue in the file that names any of that conflict's events, whether it's shown there or
not. A line of the conflict is named if, without that one line, those clues could all be true. A named
recollection stays set aside like the rest. Nothing is said if no line would be named, or if all of
them would be. Two mistakes close together may get no such help, since leaving out one still leaves
the other. [examples/slips](examples/slips) has each of these cases.

A document can be mistyped too, so standing clues count toward the ten and may be named. A named one
still stands until you mend it.

## How long it takes
A project of 50,000 consistent clues takes under a second. Conflicts cost far more, and where events
are densely linked, one mistake can make a thousand or more. A single `before` typed for `after` has
taken 1 to 2 seconds among 2,500 clues, 13 to 46 seconds among 10,000, and 47 seconds among 15,000.

Where narrators mostly put events in order, one such slip makes hundreds of circles of clues that
contradict each other. That has taken half a second among 1,000 clues, 3 seconds among 3,000, and 30
seconds among 10,000. With intervals in weeks, months and years, the 3,000 took up to 7 seconds, and
with a weekday for every event, 15. A small circle, such as two narrators on which event came first,
adds a few thousandths of a second.

Among 10,000 clues, 160 memories that documents rule out took under a second. One slip there took from
under a second to 35 seconds, depending on what was marked. It's slowest when the slip is in a
documented clue.

## What's proved and what's tested
These are proved for any clues, within the years 1 to 9999. The proofs begin once the clues have been
read, and end before the report is put into words.

Ranges:
- A date that satisfies all the clues is never ruled out.
- The timeline uses every standing clue and every clue that's in no listed conflict, and no others.
- Each end of a range is possible: the timeline's clues could all be true with the event on that day.
- The clues behind a bound aren't set aside, and are enough to give it. They may not all be needed.
- A side of a range is open just when no date limits it, directly or through other events.
- No range goes outside what the standing clues alone give.
- Using more of a file's clues never widens a range, so long as they all agree.

Conflicts:
- A conflict is found just when the clues can't all be true. That doesn't mean that every conflict is
  listed.
- Each conflict is real, and has no needless clue.
- The clues that the timeline uses can all be true. They leave room for each narrator, as described
  under [Conflicts](#conflicts) and [Documented clues](#documented-clues).
- Only documented clues stand. Each one does, unless it's in a listed conflict between documented clues
  that are all set aside.
- The lines to check for a slip are just those described [above](#finding-a-mistyped-line). So if lines
  are named, and one line is all that's wrong with the file, it's among them.
- Working out the ranges, the conflicts and the lines to check always ends, though perhaps not soon.

Four things are proved about reading and printing:
- A file is only accepted if each of its lines became a clue, or is blank or a comment.
- Once it's split into words, a relation that begins with `in` or `on` is never accepted with a count,
  or as `in the year after`, `in the month before` and the like.
- Dates joined by `or`, once read, allow every day that's in one of them and no other, whatever their
  order.
- Unless the output can't be written, a report is printed to its end, and the exit code says whether
  the clues can all be true.

These are only tested:
- Splitting a file into lines, recognizing blank lines and comments, and that a good line is accepted.
- Reading a clue's source, events, dates and mark, and telling when two names are the same.
- Finding a comma before `before` or `after`, and a soft break in a source or a comment.
- What each phrase means, which is compared with a second calendar.
- That these don't change what's set aside: reordering the lines, changing capitals, retyping a name
  in a way that matches, and renaming events or sources if no phrase is repeated.
- That a new line that's in no listed conflict widens nothing, even when others conflict.
- That the same documented clues stand whatever unmarked clues there are, and that adding a memory that
  they rule out changes nothing else that's set aside.
- That where the clues agree, retyping a clue with its dates in another order changes no range.
- That the same recollections aren't listed twice with different documents.
- Writing the report: that it shows every event and conflict, with the right dates and sources, the
  order of events, which conflicts share a number, and the rows that begin `documents alone give` or
  `Without line`. On drawn files of up to seven events, test/drawn.py, test/marked.py and
  test/alternatives.py check the printed ranges, citations, conflicts and lines to check against a
  second solver, which shares no code with the program.
- The whole program, on an invented project of 1,000 events whose true dates are known.
- That one slip among 10,000 clues is reported in under a minute, and that naming lines changes nothing
  else in the report, on the three such files in slow/slips.py. `stet test` leaves that script out, so
  run it by itself, as `PROGRAM=tmp/recollect slow/slips.py`.
- That one slip among 3,001 clues about order is named within 30 seconds, and likewise among 1,000 with
  intervals or without dates, in test/circles.py.
- That the program doesn't crash. The proofs are about the runs that don't.

Each run checks that Python's months have 28 to 31 days, that their weekdays follow on, and that they
repeat every 400 years. That they're the right months is tested, for every year.
