TIMELINE

1990-02-03: Joe died
    documents alone give 1990-02-03
    both      line 4, Headstone: [Joe died] on 1990-02-03 (documented)

undated: Joe was born
    disputed  see conflict 1

CONFLICTS

The timeline uses none of the clues below.

Conflict 1
    line 3, Ann:                |  line 2, Headstone:      |  line 1, Register:
    [Joe was born] in May 1921  |  [Joe was born] in 1921  |  [Joe was born] in 1920
                                |  (documented)            |  (documented)

    Lines 1 and 2 can't both be true.
    Lines 1 and 3 can't both be true.
