Star (p. 1): [the mill closed] on 17 October 1952 (documented)
Ann: [the flood] the spring after [the mill closed]
Bob: [the flood] in 1955
Cy: [the mill closed] in 1954
Di: [the flood] in April 1955
