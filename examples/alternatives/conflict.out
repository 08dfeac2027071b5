TIMELINE

undated: the flood
    disputed  see conflict 1

CONFLICTS

The timeline uses none of the clues below.

Conflict 1
    line 2, Agnes:       |  line 1, Walter Kowalchuk (tape 2, 31:00):
    [the flood] in 1955  |  [the flood] in 1952 or 1953

    Lines 1 and 2 can't both be true.
