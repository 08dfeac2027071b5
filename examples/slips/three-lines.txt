# Tape 1
Ann: [fire] in 1940
Bob: [fire] in 1941

Bob: [school] in 1953
Cy: [school] in 1953
Di: [school] in 1953
Ed: [school] in 1953
Flo: [school] in 1953
Gus: [school] in 1953
Hal: [school] in 1953
Paper: [mill] on 17 October 1952
Ann: [move] the spring before [mill]
Ann: [school] the fall after [move]
