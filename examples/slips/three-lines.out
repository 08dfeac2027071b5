TIMELINE

undated: fire
    disputed  see conflict 1

undated: mill
    disputed  see conflict 2

undated: move
    disputed  see conflict 2

undated: school
    disputed  see conflict 2

CONFLICTS

The timeline uses none of the clues below.

Conflict 1
    line 2, Ann:    |  line 3, Bob:
    [fire] in 1940  |  [fire] in 1941

    Lines 2 and 3 can't both be true.

Conflict 2
    Without any one of lines 12, 13 and 14, the other clues about these events agree.
    That is where to look for a typing slip. It doesn't say who is right.

    line 13, Ann:             |  line 5, Bob:      |  line 6, Cy:
    [move] the spring before  |  [school] in 1953  |  [school] in 1953
    [mill]                    |                    |
                              |                    |
    line 14, Ann:             |                    |
    [school] the fall after   |                    |
    [move]                    |                    |

    line 7, Di:       |  line 8, Ed:       |  line 9, Flo:
    [school] in 1953  |  [school] in 1953  |  [school] in 1953

    line 10, Gus:     |  line 11, Hal:     |  line 12, Paper:
    [school] in 1953  |  [school] in 1953  |  [mill] on 17 October 1952

    Lines 5, 12, 13 and 14 can't all be true.
      Without line 5, the others give [school] 1952-09-01 to 1952-11-30.
      Without line 12, the others give [mill] 1953-06-01 to 1954-05-31.
      Without line 13, the others give [move] 1952-09-01 to 1953-08-31.
      Without line 14, the others give [school] 1953-01-01 to 1953-12-31.
    Lines 6, 12, 13 and 14 can't all be true.
      Without line 6, the others give [school] 1952-09-01 to 1952-11-30.
      Without line 12, the others give [mill] 1953-06-01 to 1954-05-31.
      Without line 13, the others give [move] 1952-09-01 to 1953-08-31.
      Without line 14, the others give [school] 1953-01-01 to 1953-12-31.
    Lines 7, 12, 13 and 14 can't all be true.
      Without line 7, the others give [school] 1952-09-01 to 1952-11-30.
      Without line 12, the others give [mill] 1953-06-01 to 1954-05-31.
      Without line 13, the others give [move] 1952-09-01 to 1953-08-31.
      Without line 14, the others give [school] 1953-01-01 to 1953-12-31.
    Lines 8, 12, 13 and 14 can't all be true.
      Without line 8, the others give [school] 1952-09-01 to 1952-11-30.
      Without line 12, the others give [mill] 1953-06-01 to 1954-05-31.
      Without line 13, the others give [move] 1952-09-01 to 1953-08-31.
      Without line 14, the others give [school] 1953-01-01 to 1953-12-31.
    Lines 9, 12, 13 and 14 can't all be true.
      Without line 9, the others give [school] 1952-09-01 to 1952-11-30.
      Without line 12, the others give [mill] 1953-06-01 to 1954-05-31.
      Without line 13, the others give [move] 1952-09-01 to 1953-08-31.
      Without line 14, the others give [school] 1953-01-01 to 1953-12-31.
    Lines 10, 12, 13 and 14 can't all be true.
      Without line 10, the others give [school] 1952-09-01 to 1952-11-30.
      Without line 12, the others give [mill] 1953-06-01 to 1954-05-31.
      Without line 13, the others give [move] 1952-09-01 to 1953-08-31.
      Without line 14, the others give [school] 1953-01-01 to 1953-12-31.
    Lines 11, 12, 13 and 14 can't all be true.
      Without line 11, the others give [school] 1952-09-01 to 1952-11-30.
      Without line 12, the others give [mill] 1953-06-01 to 1954-05-31.
      Without line 13, the others give [move] 1952-09-01 to 1953-08-31.
      Without line 14, the others give [school] 1953-01-01 to 1953-12-31.
