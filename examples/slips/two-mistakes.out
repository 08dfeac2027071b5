TIMELINE

undated: mill
    disputed  see conflict 1
    disputed  see conflict 2

CONFLICTS

The timeline uses none of the clues below.

Conflict 1
    line 1, Ann:    |  line 2, Bob:    |  line 4, Di:
    [mill] in 1925  |  [mill] in 1952  |  [mill] in 1952

    line 5, Ed:     |  line 6, Flo:    |  line 7, Gus:
    [mill] in 1952  |  [mill] in 1952  |  [mill] in 1952

    line 8, Hal:    |  line 9, Ida:    |  line 10, Jo:
    [mill] in 1952  |  [mill] in 1952  |  [mill] in 1952

    line 12, Len:
    [mill] in 1952

    Lines 1 and 2 can't both be true.
    Lines 1 and 4 can't both be true.
    Lines 1 and 5 can't both be true.
    Lines 1 and 6 can't both be true.
    Lines 1 and 7 can't both be true.
    Lines 1 and 8 can't both be true.
    Lines 1 and 9 can't both be true.
    Lines 1 and 10 can't both be true.
    Lines 1 and 12 can't both be true.

Conflict 2
    line 3, Cy:     |  line 11, Kay:
    [mill] in 1952  |  [mill] in 1925

    Lines 3 and 11 can't both be true.
