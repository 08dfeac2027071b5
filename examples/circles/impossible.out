TIMELINE

1952-01-01 to 1952-12-31: move
    both      line 3, Cy: [move] in 1952
    disputed  see conflict 1

undated: fire
    disputed  see conflict 2

undated: flood
    disputed  see conflict 2

undated: mill
    disputed  see conflict 1

CONFLICTS

The timeline uses none of the clues below.

Conflict 1
    line 1, Ann:                  |  line 2, Bob:
    [move] 3 months after [mill]  |  [mill] 7 weeks before [move]

    Lines 1 and 2 can't both be true.

Conflict 2
    line 4, Di:
    [fire] 20000 years after [flood]

    Line 4 doesn't fit in the calendar.
