Paper: [mill] on 17 October 1952
Ann: [move] the spring before [mill]
Bob: [move] in 1953
Cy: [move] in 1953
Di: [move] in 1953
Ed: [move] in 1953
Flo: [move] in 1953
Gus: [move] in 1953
Hal: [move] in 1953
Ida: [move] in 1953
