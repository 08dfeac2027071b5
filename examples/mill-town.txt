# An invented mill town in northern Ontario.

# Documents
Parish register (vol. 4, p. 112): [Agnes was born] on 9 March 1945
Northern Star (1952-10-18, p. 1): [the mill closed] on 17 October 1952

# Interviews
Agnes Tremblay (tape 1, 04:10): [we moved to town] the spring after [the mill closed]
Agnes Tremblay (tape 1, 04:55): [we moved to town] on a Saturday
Agnes Tremblay (tape 1, 12:40): [the church fire] two years before [we moved to town]
Agnes Tremblay (tape 1, 13:05): [the church fire] at age 6 from [Agnes was born]
Walter Kowalchuk (tape 2, 20:15): [the church fire] in winter
Walter Kowalchuk (tape 2, 31:00): [the flood] in spring 1955
Walter Kowalchuk (tape 2, 33:20): [the new bridge opened] the summer after [the flood]
Walter Kowalchuk (tape 2, 40:02): [the ferry stopped] after [the mill closed]
Hélène Roy (tape 3, 08:30): [the new bridge opened] in 1957
