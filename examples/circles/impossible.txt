Ann: [move] 3 months after [mill]
Bob: [mill] 7 weeks before [move]
Cy: [move] in 1952
Di: [fire] 20000 years after [flood]
