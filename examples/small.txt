rack A: a1 a2      # the blocks in a rack
rack B: b1
group g: a1 b1     # any one member can be rebuilt from all the others
group h: a1 a2
failed: A
