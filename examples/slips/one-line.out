TIMELINE

undated: mill
    disputed  see conflict 1

CONFLICTS

The timeline uses none of the clues below.

Conflict 1
    Without line 1, the other clues about these events agree.
    That is where to look for a typing slip. It doesn't say who is right.

    line 1, Ann:    |  line 2, Bob:    |  line 3, Cy:
    [mill] in 1925  |  [mill] in 1952  |  [mill] in 1952

    line 4, Di:     |  line 5, Ed:     |  line 6, Flo:
    [mill] in 1952  |  [mill] in 1952  |  [mill] in 1952

    line 7, Gus:    |  line 8, Hal:    |  line 9, Ida:
    [mill] in 1952  |  [mill] in 1952  |  [mill] in 1952

    line 10, Jo:
    [mill] in 1952

    Lines 1 and 2 can't both be true.
    Lines 1 and 3 can't both be true.
    Lines 1 and 4 can't both be true.
    Lines 1 and 5 can't both be true.
    Lines 1 and 6 can't both be true.
    Lines 1 and 7 can't both be true.
    Lines 1 and 8 can't both be true.
    Lines 1 and 9 can't both be true.
    Lines 1 and 10 can't both be true.
