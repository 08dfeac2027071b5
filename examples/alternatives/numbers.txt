Agnes: [the fair or circus] on 1952-08-01 or August 2, 1952
Agnes: [the storm] two or three days after [the fair or circus]
