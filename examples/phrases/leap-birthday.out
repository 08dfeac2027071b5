TIMELINE

1932-02-29: Joe was born
    both      line 1, Register: [Joe was born] on 29 February 1932

1939-03-01 to 1940-02-28: Joe started school
    both      line 1, Register: [Joe was born] on 29 February 1932
              line 2, Joe: [Joe started school] at age 7 from [Joe was born]

1944-02-29 to 1947-02-28: Joe left school
    both      line 1, Register: [Joe was born] on 29 February 1932
              line 3, Joe: [Joe left school] at age 12 to 14 from [Joe was born]

No conflicts.
