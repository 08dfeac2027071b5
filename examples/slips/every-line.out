TIMELINE

undated: a
    disputed  see conflict 1

undated: b
    disputed  see conflict 1

undated: c
    disputed  see conflict 1

undated: d
    disputed  see conflict 1

undated: e
    disputed  see conflict 1

undated: f
    disputed  see conflict 1

undated: g
    disputed  see conflict 1

undated: h
    disputed  see conflict 1

undated: i
    disputed  see conflict 1

CONFLICTS

The timeline uses none of the clues below.

Conflict 1
    line 1, Ann:  |  line 2, Bob:            |  line 10, Cy:
    [a] in 1950   |  [b] the year after [a]  |  [i] in 1960
                  |                          |
                  |  line 3, Bob:            |
                  |  [c] the year after [b]  |
                  |                          |
                  |  line 4, Bob:            |
                  |  [d] the year after [c]  |
                  |                          |
                  |  line 5, Bob:            |
                  |  [e] the year after [d]  |
                  |                          |
                  |  line 6, Bob:            |
                  |  [f] the year after [e]  |
                  |                          |
                  |  line 7, Bob:            |
                  |  [g] the year after [f]  |
                  |                          |
                  |  line 8, Bob:            |
                  |  [h] the year after [g]  |
                  |                          |
                  |  line 9, Bob:            |
                  |  [i] the year after [h]  |

    Lines 1, 2, 3, 4, 5, 6, 7, 8, 9 and 10 can't all be true.
      Without line 1, the others give [a] 1952-01-01 to 1952-12-31.
      Without line 2, the others give [b] 1953-01-01 to 1953-12-31.
      Without line 3, the others give [c] 1954-01-01 to 1954-12-31.
      Without line 4, the others give [d] 1955-01-01 to 1955-12-31.
      Without line 5, the others give [e] 1956-01-01 to 1956-12-31.
      Without line 6, the others give [f] 1957-01-01 to 1957-12-31.
      Without line 7, the others give [g] 1958-01-01 to 1958-12-31.
      Without line 8, the others give [h] 1959-01-01 to 1959-12-31.
      Without line 9, the others give [i] 1960-01-01 to 1960-12-31.
      Without line 10, the others give [i] 1958-01-01 to 1958-12-31.
