TIMELINE

1950-03-01 to 1950-05-31: the flood
    earliest  line 2, Agnes: [the flood] after 1948
              line 1, Walter: [the flood] in spring 1950 or spring 1948
    latest    line 1, Walter: [the flood] in spring 1950 or spring 1948

undated: we moved
    disputed  see conflict 1

CONFLICTS

The timeline uses none of the clues below.

Conflict 1
    line 3, Cy:                 |  line 4, Di:
    [we moved] in 1952 or 1954  |  [we moved] in 1953

    Lines 3 and 4 can't both be true.
