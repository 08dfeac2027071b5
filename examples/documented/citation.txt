Star (documented): [the mill closed] on 17 October 1952
Walter: [the mill closed] in 1953
