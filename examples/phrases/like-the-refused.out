TIMELINE

1952-01-01 to 1952-12-31: the dance
    both      line 1, Star: [the mill closed] on 17 October 1952
              line 6, Ed: [the dance] in the same year as [the mill closed]

1952-10-17: the mill closed
    both      line 1, Star: [the mill closed] on 17 October 1952

1952-10-17 to 1955-10-16: we moved
    both      line 1, Star: [the mill closed] on 17 October 1952
              line 2, Agnes: [we moved] at most two years after [the mill closed]

1952-10-18: the meeting
    both      line 1, Star: [the mill closed] on 17 October 1952
              line 4, Cy: [the meeting] on the day after [the mill closed]

1953-01-01 to 1953-12-31: the fire
    both      line 1, Star: [the mill closed] on 17 October 1952
              line 5, Di: [the fire] the year after [the mill closed]

1953-03-01 to 1953-05-31: the flood
    both      line 1, Star: [the mill closed] on 17 October 1952
              line 3, Bob: [the flood] in the spring after [the mill closed]

1954-06-05: the wedding
    both      line 7, Flo: [the wedding] on June 5, 1954

No conflicts.
