TIMELINE

undated: mill
    disputed  see conflict 1

undated: move
    disputed  see conflict 1

CONFLICTS

The timeline uses none of the clues below.

Conflict 1
    Without any one of lines 1 and 2, the other clues about these events agree.
    That is where to look for a typing slip. It doesn't say who is right.

    line 2, Ann:              |  line 3, Bob:    |  line 4, Cy:
    [move] the spring before  |  [move] in 1953  |  [move] in 1953
    [mill]                    |                  |

    line 5, Di:     |  line 6, Ed:     |  line 7, Flo:
    [move] in 1953  |  [move] in 1953  |  [move] in 1953

    line 8, Gus:    |  line 9, Hal:    |  line 10, Ida:
    [move] in 1953  |  [move] in 1953  |  [move] in 1953

    line 1, Paper:
    [mill] on 17 October 1952

    Lines 1, 2 and 3 can't all be true.
      Without line 1, the others give [mill] 1953-06-01 to 1954-05-31.
      Without line 2, the others give [move] 1953-01-01 to 1953-12-31.
      Without line 3, the others give [move] 1952-03-01 to 1952-05-31.
    Lines 1, 2 and 4 can't all be true.
      Without line 1, the others give [mill] 1953-06-01 to 1954-05-31.
      Without line 2, the others give [move] 1953-01-01 to 1953-12-31.
      Without line 4, the others give [move] 1952-03-01 to 1952-05-31.
    Lines 1, 2 and 5 can't all be true.
      Without line 1, the others give [mill] 1953-06-01 to 1954-05-31.
      Without line 2, the others give [move] 1953-01-01 to 1953-12-31.
      Without line 5, the others give [move] 1952-03-01 to 1952-05-31.
    Lines 1, 2 and 6 can't all be true.
      Without line 1, the others give [mill] 1953-06-01 to 1954-05-31.
      Without line 2, the others give [move] 1953-01-01 to 1953-12-31.
      Without line 6, the others give [move] 1952-03-01 to 1952-05-31.
    Lines 1, 2 and 7 can't all be true.
      Without line 1, the others give [mill] 1953-06-01 to 1954-05-31.
      Without line 2, the others give [move] 1953-01-01 to 1953-12-31.
      Without line 7, the others give [move] 1952-03-01 to 1952-05-31.
    Lines 1, 2 and 8 can't all be true.
      Without line 1, the others give [mill] 1953-06-01 to 1954-05-31.
      Without line 2, the others give [move] 1953-01-01 to 1953-12-31.
      Without line 8, the others give [move] 1952-03-01 to 1952-05-31.
    Lines 1, 2 and 9 can't all be true.
      Without line 1, the others give [mill] 1953-06-01 to 1954-05-31.
      Without line 2, the others give [move] 1953-01-01 to 1953-12-31.
      Without line 9, the others give [move] 1952-03-01 to 1952-05-31.
    Lines 1, 2 and 10 can't all be true.
      Without line 1, the others give [mill] 1953-06-01 to 1954-05-31.
      Without line 2, the others give [move] 1953-01-01 to 1953-12-31.
      Without line 10, the others give [move] 1952-03-01 to 1952-05-31.
