Council minutes: [the school opened] in 1948 (Documented)
Council minutes: [the hall was built] after [the school opened] (DOCUMENTED)
Council minutes: [the school opened] in fall
Ann: [the hall was built] in 1950
Ann: [the dance] the summer after [the hall was built]
