Star (p. 1): [the mill closed] on 17 October 1952 (documented)
Agnes (tape 1): [we moved] the spring after [the mill closed]
Agnes (tape 1): [we moved] in 1953
Walter (tape 2): [the mill closed] in 1954
Rose (tape 3): [the mill closed] in 1952
