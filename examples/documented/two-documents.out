TIMELINE

1945-03-09: Agnes was born
    documents alone give 1945-03-09
    both      line 3, Register: [Agnes was born] on 9 March 1945 (documented)
    disputed  see conflict 1

1952-10-17: the mill closed
    documents alone give 1952-10-17
    both      line 4, Star (p. 1): [the mill closed] on 17 October 1952 (documented)
    disputed  see conflict 1

1953-03-01 to 1953-05-31: we moved
    both      line 4, Star (p. 1): [the mill closed] on 17 October 1952 (documented)
              line 2, Agnes: [we moved] the spring after [the mill closed]

CONFLICTS

The timeline uses none of the clues below, except as noted.

Conflict 1
    line 1, Agnes:              |  line 3, Register:            |  line 4, Star (p. 1):
    [the mill closed] at age 9  |  [Agnes was born] on 9 March  |  [the mill closed] on 17
    from [Agnes was born]       |  1945 (documented)            |  October 1952 (documented)

    Lines 1, 3 and 4 can't all be true.
      Without line 1, the others give [the mill closed] 1952-10-17.
      Without line 3, the others give [Agnes was born] 1942-10-18 to 1943-10-17.
      Without line 4, the others give [the mill closed] 1954-03-09 to 1955-03-08.
    Lines 3 and 4 are documented, so the timeline keeps them.
