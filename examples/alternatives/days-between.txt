Walter: [the flood] in spring 1950 or spring 1948
Agnes: [the flood] after 1948
Cy: [we moved] in 1952 or 1954
Di: [we moved] in 1953
