TIMELINE

1945-03-09: Agnes was born
    both      line 4, Parish register (vol. 4, p. 112): [Agnes was born] on 9 March 1945

1951-12-01 to 1952-02-29: the church fire
    both      line 4, Parish register (vol. 4, p. 112): [Agnes was born] on 9 March 1945
              line 11, Agnes Tremblay (tape 1, 13:05): [the church fire] at age 6 from [Agnes was born]
              line 12, Walter Kowalchuk (tape 2, 20:15): [the church fire] in winter
    also      line 10, Agnes Tremblay (tape 1, 12:40): [the church fire] two years before [we moved to town]

1952-10-17: the mill closed
    both      line 5, Northern Star (1952-10-18, p. 1): [the mill closed] on 17 October 1952

1952-10-18 or later: the ferry stopped
    earliest  line 5, Northern Star (1952-10-18, p. 1): [the mill closed] on 17 October 1952
              line 15, Walter Kowalchuk (tape 2, 40:02): [the ferry stopped] after [the mill closed]

1953-03-07 to 1953-05-30: we moved to town
    both      line 5, Northern Star (1952-10-18, p. 1): [the mill closed] on 17 October 1952
              line 8, Agnes Tremblay (tape 1, 04:10): [we moved to town] the spring after [the mill closed]
              line 9, Agnes Tremblay (tape 1, 04:55): [we moved to town] on a Saturday

undated: the flood
    disputed  see conflict 1

undated: the new bridge opened
    disputed  see conflict 1

CONFLICTS

The timeline uses none of the clues below.

Conflict 1
    line 16, Hélène Roy (tape 3, 08:30):  |  line 13, Walter Kowalchuk (tape 2, 31:00):
    [the new bridge opened] in 1957       |  [the flood] in spring 1955
                                          |
                                          |  line 14, Walter Kowalchuk (tape 2, 33:20):
                                          |  [the new bridge opened] the summer after [the
                                          |  flood]

    Lines 13, 14 and 16 can't all be true.
      Without line 13, the others give [the flood] 1956-06-01 to 1957-05-31.
      Without line 14, the others give [the new bridge opened] 1957-01-01 to 1957-12-31.
      Without line 16, the others give [the new bridge opened] 1955-06-01 to 1955-08-31.
