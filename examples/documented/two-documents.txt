Agnes: [the mill closed] at age 9 from [Agnes was born]
Agnes: [we moved] the spring after [the mill closed]
Register: [Agnes was born] on 9 March 1945 (documented)
Star (p. 1): [the mill closed] on 17 October 1952 (documented)
