TIMELINE

1952-06-01 to 1953-06-30: the wedding
    documents alone give 1952-01-01 to 1953-12-31
    both      line 1, Register (last digit smudged): [the wedding] in 1952 or 1953 (documented)
              line 2, Agnes: [the wedding] in June

No conflicts.
