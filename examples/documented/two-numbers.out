TIMELINE

1952-10-17: the mill closed
    documents alone give 1952-10-17
    both      line 1, Star (p. 1): [the mill closed] on 17 October 1952 (documented)
    disputed  see conflict 1
    disputed  see conflict 2

undated: the flood
    disputed  see conflict 1

CONFLICTS

The timeline uses none of the clues below, except as noted.

Conflict 1
    line 2, Ann:                  |  line 3, Bob:         |  line 5, Di:
    [the flood] the spring after  |  [the flood] in 1955  |  [the flood] in April 1955
    [the mill closed]             |                       |

    line 1, Star (p. 1):
    [the mill closed] on 17
    October 1952 (documented)

    Lines 1, 2 and 3 can't all be true.
      Without line 1, the others give [the mill closed] 1954-03-01 to 1955-02-28.
      Without line 2, the others give [the flood] 1955-01-01 to 1955-12-31.
      Without line 3, the others give [the flood] 1953-03-01 to 1953-05-31.
    Lines 1, 2 and 5 can't all be true.
      Without line 1, the others give [the mill closed] 1954-03-01 to 1955-02-28.
      Without line 2, the others give [the flood] 1955-04-01 to 1955-04-30.
      Without line 5, the others give [the flood] 1953-03-01 to 1953-05-31.
    Line 1 is documented, so the timeline keeps it.

Conflict 2
    line 4, Cy:                |  line 1, Star (p. 1):
    [the mill closed] in 1954  |  [the mill closed] on 17 October 1952
                               |  (documented)

    Lines 1 and 4 can't both be true.
    Line 1 is documented, so the timeline keeps it.
