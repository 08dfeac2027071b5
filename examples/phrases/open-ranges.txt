Ann: [a] before 1950
Bob: [b] in May
