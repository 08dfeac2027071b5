Star: [the mill closed] on 17 October 1952
Agnes: [we moved] in 1952 or 1953
Agnes: [we moved] after [the mill closed]
Walter: [the school opened] the month after [we moved]
