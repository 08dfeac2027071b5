TIMELINE

undated: St. Mary's burned
    disputed  see conflict 1

CONFLICTS

The timeline uses none of the clues below.

Conflict 1
    line 1, Ann:                 |  line 2, Bob:
    [St. Mary's burned] in 1952  |  [St.Mary's burned] in 1953

    Lines 1 and 2 can't both be true.
