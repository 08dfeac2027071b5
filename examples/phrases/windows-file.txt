# Tape 1
Ann: [the farm was bought] in the 1900s
Bob: [the barn burned] after the 1900s

Cy: [the well was dug] before winter 1951-52
Di: [the dance] in November to March
