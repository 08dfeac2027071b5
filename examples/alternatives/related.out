TIMELINE

1952-10-17: the mill closed
    both      line 1, Star: [the mill closed] on 17 October 1952

1952-10-18 to 1953-12-31: we moved
    earliest  line 1, Star: [the mill closed] on 17 October 1952
              line 3, Agnes: [we moved] after [the mill closed]
    latest    line 2, Agnes: [we moved] in 1952 or 1953

1952-11-01 to 1954-01-31: the school opened
    earliest  line 1, Star: [the mill closed] on 17 October 1952
              line 3, Agnes: [we moved] after [the mill closed]
              line 4, Walter: [the school opened] the month after [we moved]
    latest    line 2, Agnes: [we moved] in 1952 or 1953
              line 4, Walter: [the school opened] the month after [we moved]

No conflicts.
