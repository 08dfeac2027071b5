TIMELINE

1952-05-03: Jean-Paul left
    both      line 3, Cy: [Jean – Paul left] on 3 May 1952
    also      line 1, Ann: [Jean-Paul left] in 1952
              line 2, Bob: [Jean‑Paul left] in May 1952

1953-01-01 to 1953-12-31: Jo Ann left
    both      line 4, Di: [Jo Ann left] in 1953

1954-01-01 to 1954-12-31: Joann left
    both      line 5, Ed: [Joann left] in 1954

No conflicts.
