Ann: [a] in 1950
Bob: [b] the year after [a]
Bob: [c] the year after [b]
Bob: [d] the year after [c]
Bob: [e] the year after [d]
Bob: [f] the year after [e]
Bob: [g] the year after [f]
Bob: [h] the year after [g]
Bob: [i] the year after [h]
Cy: [i] in 1960
