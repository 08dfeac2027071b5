Register: [Joe was born] in 1920 (documented)
Headstone: [Joe was born] in 1921 (documented)
Ann: [Joe was born] in May 1921
Headstone: [Joe died] on 1990-02-03 (documented)
