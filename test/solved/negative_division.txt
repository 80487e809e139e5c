x is one of -7..7.
All of this is common knowledge, and everyone is truthful and reasons perfectly.

1. The narrator: "x != 0."
2. The narrator: "7 / x != 7."

Find x / 2 and x % -2.

Solution
--------
The setup allows 15 worlds.

1. The narrator: "x != 0."
   That rules out 1 world, and leaves 14.
   For example, it can't be that x = 0:
     "x != 0" would be false.

2. The narrator: "7 / x != 7."
   That rules out 1 world, and leaves 13.
   For example, it can't be that x = 1:
     "7 / x != 7" would be false.

The reader can't tell, since 13 answers are left.
  x / 2  x % -2
  -4     -1
  -3     0
  -3     -1
  -2     0
  -2     -1
  -1     0
  -1     -1
  1      0
  1      -1
  2      0
  2      -1
  3      0
  and 1 more
