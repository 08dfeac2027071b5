Star: [the mill closed] on 17 October 1952
Agnes: [we moved] at most two years after [the mill closed]
Bob: [the flood] in the springafter [the mill closed]
Cy: [the meeting] on the day after [the mill closed]
Di: [the fire] the year after [the mill closed]
Ed: [the dance] in the same year as [the mill closed]
Flo: [the wedding] on June 5, 1954
