TIMELINE

1925-10-17: the mill closed
    documents alone give 1925-10-17
    both      line 1, Star: [the mill closed] on 17 October 1925 (documented)
    disputed  see conflict 1

undated: we moved
    disputed  see conflict 1

CONFLICTS

The timeline uses none of the clues below, except as noted.

Conflict 1
    Without any one of lines 1 and 2, the other clues about these events agree.
    That is where to look for a typing slip. It doesn't say who is right.

    line 2, Agnes:               |  line 3, Bob:        |  line 4, Cy:
    [we moved] the spring after  |  [we moved] in 1953  |  [we moved] in 1953
    [the mill closed]            |                      |

    line 5, Di:         |  line 6, Ed:         |  line 7, Flo:
    [we moved] in 1953  |  [we moved] in 1953  |  [we moved] in 1953

    line 8, Gus:        |  line 9, Hal:        |  line 10, Ida:
    [we moved] in 1953  |  [we moved] in 1953  |  [we moved] in 1953

    line 1, Star:
    [the mill closed] on 17
    October 1925 (documented)

    Lines 1, 2 and 3 can't all be true.
      Without line 1, the others give [the mill closed] 1952-03-01 to 1953-02-28.
      Without line 2, the others give [we moved] 1953-01-01 to 1953-12-31.
      Without line 3, the others give [we moved] 1926-03-01 to 1926-05-31.
    Lines 1, 2 and 4 can't all be true.
      Without line 1, the others give [the mill closed] 1952-03-01 to 1953-02-28.
      Without line 2, the others give [we moved] 1953-01-01 to 1953-12-31.
      Without line 4, the others give [we moved] 1926-03-01 to 1926-05-31.
    Lines 1, 2 and 5 can't all be true.
      Without line 1, the others give [the mill closed] 1952-03-01 to 1953-02-28.
      Without line 2, the others give [we moved] 1953-01-01 to 1953-12-31.
      Without line 5, the others give [we moved] 1926-03-01 to 1926-05-31.
    Lines 1, 2 and 6 can't all be true.
      Without line 1, the others give [the mill closed] 1952-03-01 to 1953-02-28.
      Without line 2, the others give [we moved] 1953-01-01 to 1953-12-31.
      Without line 6, the others give [we moved] 1926-03-01 to 1926-05-31.
    Lines 1, 2 and 7 can't all be true.
      Without line 1, the others give [the mill closed] 1952-03-01 to 1953-02-28.
      Without line 2, the others give [we moved] 1953-01-01 to 1953-12-31.
      Without line 7, the others give [we moved] 1926-03-01 to 1926-05-31.
    Lines 1, 2 and 8 can't all be true.
      Without line 1, the others give [the mill closed] 1952-03-01 to 1953-02-28.
      Without line 2, the others give [we moved] 1953-01-01 to 1953-12-31.
      Without line 8, the others give [we moved] 1926-03-01 to 1926-05-31.
    Lines 1, 2 and 9 can't all be true.
      Without line 1, the others give [the mill closed] 1952-03-01 to 1953-02-28.
      Without line 2, the others give [we moved] 1953-01-01 to 1953-12-31.
      Without line 9, the others give [we moved] 1926-03-01 to 1926-05-31.
    Lines 1, 2 and 10 can't all be true.
      Without line 1, the others give [the mill closed] 1952-03-01 to 1953-02-28.
      Without line 2, the others give [we moved] 1953-01-01 to 1953-12-31.
      Without line 10, the others give [we moved] 1926-03-01 to 1926-05-31.
    Line 1 is documented, so the timeline keeps it.
