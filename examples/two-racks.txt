# Two stripes, each a grid with a parity group for every row and every column.
# Racks A and B fail. The first stripe is repaired in waves, and the second has a knot.
#
#   d1  d2  d3  p1       e1  e2  r1
#   d4  d5  d6  p2       e3  e4  r2
#   d7  d8  d9  p3       s1  s2  rs
#   q1  q2  q3  pq

rack A: d1 d2 d5 q2 e1 e4 tmp
rack B: d6 d9 p3 e2 e3 rs
rack C: d3 d4 pq r1 s2
rack D: p1 d8 q1 r2
rack E: p2 d7 q3 s1

group d-row1: d1 d2 d3 p1
group d-row2: d4 d5 d6 p2
group d-row3: d7 d8 d9 p3
group d-row4: q1 q2 q3 pq
group d-col1: d1 d4 d7 q1
group d-col2: d2 d5 d8 q2
group d-col3: d3 d6 d9 q3
group d-col4: p1 p2 p3 pq

group e-row1: e1 e2 r1
group e-row2: e3 e4 r2
group e-row3: s1 s2 rs
group e-col1: e1 e3 s1
group e-col2: e2 e4 s2
group e-col3: r1 r2 rs

failed: A B
