Register (last digit smudged): [the wedding] in 1952 or 1953 (documented)
Agnes: [the wedding] in June
