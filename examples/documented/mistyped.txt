Star: [the mill closed] on 17 October 1925 (documented)
Agnes: [we moved] the spring after [the mill closed]
Bob: [we moved] in 1953
Cy: [we moved] in 1953
Di: [we moved] in 1953
Ed: [we moved] in 1953
Flo: [we moved] in 1953
Gus: [we moved] in 1953
Hal: [we moved] in 1953
Ida: [we moved] in 1953
