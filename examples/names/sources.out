TIMELINE

undated: a
    disputed  see conflict 1

undated: b
    disputed  see conflict 1

CONFLICTS

The timeline uses none of the clues below.

Conflict 1
    line 2, Émile:  |  line 1, J. Roy:
    [b] in 1955     |  [a] in 1952
                    |
                    |  line 3, J.Roy (tape 2):
                    |  [b] the year after [a]

    Lines 1, 2 and 3 can't all be true.
      Without line 1, the others give [a] 1954-01-01 to 1954-12-31.
      Without line 2, the others give [b] 1953-01-01 to 1953-12-31.
      Without line 3, the others give [b] 1955-01-01 to 1955-12-31.
