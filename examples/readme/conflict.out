TIMELINE

undated: the mill closed
    disputed  see conflict 1

undated: we moved
    disputed  see conflict 1

CONFLICTS

The timeline uses none of the clues below.

Conflict 1
    line 2, Agnes (tape 1):      |  line 1, Newspaper:       |  line 3, Walter (tape 2):
    [we moved] the spring after  |  [the mill closed] on 17  |  [we moved] in 1955
    [the mill closed]            |  October 1952             |

    Lines 1, 2 and 3 can't all be true.
      Without line 1, the others give [the mill closed] 1954-03-01 to 1955-02-28.
      Without line 2, the others give [we moved] 1955-01-01 to 1955-12-31.
      Without line 3, the others give [we moved] 1953-03-01 to 1953-05-31.
