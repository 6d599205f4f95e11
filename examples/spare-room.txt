# Rack A fails, and three live racks have room for four of its five blocks.

rack A: a1 a2 a3 a4 a5
rack B: b1 b2
rack C: c1 c2
rack D: d1
rack E:

group g1: a1 b1 c1
group g2: a2 b2 d1
group g3: a3 a1 c2 d1
group g4: a4 a2 b1 c2
group g5: a5 a3 a4

spare B: 1
spare C: 2
spare E: 1

failed: A
