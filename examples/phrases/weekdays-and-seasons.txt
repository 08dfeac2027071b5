Star: [the mill closed] on 17 October 1952
Ann: [the meeting] the Sunday after [the mill closed]
Bob: [the flood] the spring before [the mill closed]
Bob: [the flood] on a Monday
Cy: [the fire] between 1950 and June 1952
Cy: [the fire] on 25 December
