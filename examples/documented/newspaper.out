TIMELINE

1952-10-17: the mill closed
    documents alone give 1952-10-17
    both      line 1, Star (p. 1): [the mill closed] on 17 October 1952 (documented)
    also      line 5, Rose (tape 3): [the mill closed] in 1952
    disputed  see conflict 1

1953-03-01 to 1953-05-31: we moved
    both      line 1, Star (p. 1): [the mill closed] on 17 October 1952 (documented)
              line 2, Agnes (tape 1): [we moved] the spring after [the mill closed]
    also      line 3, Agnes (tape 1): [we moved] in 1953

CONFLICTS

The timeline uses none of the clues below, except as noted.

Conflict 1
    line 1, Star (p. 1):                  |  line 4, Walter (tape 2):
    [the mill closed] on 17 October 1952  |  [the mill closed] in 1954
    (documented)                          |

    Lines 1 and 4 can't both be true.
    Line 1 is documented, so the timeline keeps it.
