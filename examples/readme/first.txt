Newspaper: [the mill closed] on 17 October 1952
Agnes (tape 1): [we moved] the spring after [the mill closed]
