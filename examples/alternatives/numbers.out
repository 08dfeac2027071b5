TIMELINE

1952-08-01 to 1952-08-02: the fair or circus
    both      line 1, Agnes: [the fair or circus] on 1952-08-01 or August 2, 1952

1952-08-03 to 1952-08-05: the storm
    both      line 1, Agnes: [the fair or circus] on 1952-08-01 or August 2, 1952
              line 2, Agnes: [the storm] two or three days after [the fair or circus]

No conflicts.
