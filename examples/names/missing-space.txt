Ann: [St. Mary's burned] in 1952
Bob: [St.Mary's burned] in 1953
