# Rack A fails. Its blocks move to rack D, which has the most room, unless S is the standby.

rack A: a1 a2
rack B: b1 b2
rack D:
rack S:

group g: a1 b1
group h: a2 b2

spare D: 9
spare S: 3

failed: A
