Ann: [we sailed] at age 7 from [Joe was born]
Bob: [Joe was born] 2555 days before [we sailed]
Cy: [Joe was born] in the 1890s
