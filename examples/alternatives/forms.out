TIMELINE

1948-03-01 to 1950-05-31: the flood
    both      line 2, Walter: [the flood] in spring 1950 or spring 1948

1952-01-01 to 1953-12-31: we moved
    both      line 1, Agnes (tape 1): [we moved] in 1952 or 1953

1952-05-03 to 1952-06-30: the wedding
    both      line 3, Cy: [the wedding] on 3 May 1952 or on 10 May 1952 or in June 1952

1960-01-01 to 1969-12-31: the fire
    both      line 4, Di: [the fire] in 1964 OR the 1960s Or 1964

No conflicts.
