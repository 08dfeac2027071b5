Agnes (tape 1): [we moved] in 1952 or 1953
Walter: [the flood] in spring 1950 or spring 1948
Cy: [the wedding] on 3 May 1952 or on 10 May 1952 or in June 1952
Di: [the fire] in 1964 OR the 1960s Or 1964
