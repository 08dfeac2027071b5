TIMELINE

1949-12-31 or earlier: a
    latest    line 1, Ann: [a] before 1950

undated: b
    also      line 2, Bob: [b] in May

No conflicts.
