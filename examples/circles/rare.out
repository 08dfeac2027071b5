TIMELINE

1896-03-01 to 1897-02-28: Joe was born
    both      line 3, Cy: [Joe was born] in the 1890s
              line 1, Ann: [we sailed] at age 7 from [Joe was born]
              line 2, Bob: [Joe was born] 2555 days before [we sailed]

1903-03-01 to 1904-02-28: we sailed
    both      line 3, Cy: [Joe was born] in the 1890s
              line 1, Ann: [we sailed] at age 7 from [Joe was born]
              line 2, Bob: [Joe was born] 2555 days before [we sailed]

No conflicts.
