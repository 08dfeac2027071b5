TIMELINE

1900-01-01 to 1999-12-31: the farm was bought
    both      line 2, Ann: [the farm was bought] in the 1900s

1910-01-01 or later: the barn burned
    earliest  line 3, Bob: [the barn burned] after the 1900s

1951-11-30 or earlier: the well was dug
    latest    line 5, Cy: [the well was dug] before winter 1951-52

undated: the dance
    also      line 6, Di: [the dance] in November to March

No conflicts.
