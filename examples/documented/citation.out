TIMELINE

undated: the mill closed
    disputed  see conflict 1

CONFLICTS

The timeline uses none of the clues below.

Conflict 1
    line 1, Star (documented):            |  line 2, Walter:
    [the mill closed] on 17 October 1952  |  [the mill closed] in 1953

    Lines 1 and 2 can't both be true.
