Ann: [mill] in 1925
Bob: [mill] in 1952
Cy: [mill] in 1952
Di: [mill] in 1952
Ed: [mill] in 1952
Flo: [mill] in 1952
Gus: [mill] in 1952
Hal: [mill] in 1952
Ida: [mill] in 1952
