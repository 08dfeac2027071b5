Register: [Joe was born] on 29 February 1932
Joe: [Joe started school] at age 7 from [Joe was born]
Joe: [Joe left school] at age 12 to 14 from [Joe was born]
