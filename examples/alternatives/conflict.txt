Walter Kowalchuk (tape 2, 31:00): [the flood] in 1952 or 1953
Agnes: [the flood] in 1955
