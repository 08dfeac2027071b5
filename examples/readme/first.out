TIMELINE

1952-10-17: the mill closed
    both      line 1, Newspaper: [the mill closed] on 17 October 1952

1953-03-01 to 1953-05-31: we moved
    both      line 1, Newspaper: [the mill closed] on 17 October 1952
              line 2, Agnes (tape 1): [we moved] the spring after [the mill closed]

No conflicts.
