Ann: [Jean-Paul left] in 1952
Bob: [Jean‑Paul left] in May 1952
Cy: [Jean – Paul left] on 3 May 1952
Di: [Jo Ann left] in 1953
Ed: [Joann left] in 1954
