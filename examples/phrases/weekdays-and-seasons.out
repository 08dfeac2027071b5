TIMELINE

1950-12-25 to 1951-12-25: the fire
    both      line 5, Cy: [the fire] between 1950 and June 1952
              line 6, Cy: [the fire] on 25 December

1952-03-03 to 1952-05-26: the flood
    both      line 1, Star: [the mill closed] on 17 October 1952
              line 3, Bob: [the flood] the spring before [the mill closed]
              line 4, Bob: [the flood] on a Monday

1952-10-17: the mill closed
    both      line 1, Star: [the mill closed] on 17 October 1952

1952-10-19: the meeting
    both      line 1, Star: [the mill closed] on 17 October 1952
              line 2, Ann: [the meeting] the Sunday after [the mill closed]

No conflicts.
