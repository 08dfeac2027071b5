TIMELINE

1948-09-01 to 1948-11-30: the school opened
    documents alone give 1948-01-01 to 1948-12-31
    both      line 1, Council minutes: [the school opened] in 1948 (Documented)
              line 3, Council minutes: [the school opened] in fall

1950-01-01 to 1950-12-31: the hall was built
    documents alone give 1948-01-02 or later
    both      line 4, Ann: [the hall was built] in 1950
    also      line 2, Council minutes: [the hall was built] after [the school opened] (DOCUMENTED)

1950-06-01 to 1951-08-31: the dance
    both      line 4, Ann: [the hall was built] in 1950
              line 5, Ann: [the dance] the summer after [the hall was built]

No conflicts.
