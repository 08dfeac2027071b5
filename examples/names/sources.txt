J. Roy: [a] in 1952
Émile: [b] in 1955
J.Roy (tape 2): [b] the year after [a]
