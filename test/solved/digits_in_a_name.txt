x1 is one of 99..102.
All of this is common knowledge, and everyone is truthful and reasons perfectly.

1. The narrator: "x1 > 99."

Find min(x1,100).

Solution
--------
The setup allows 4 worlds.

1. The narrator: "x1 > 99."
   That rules out 1 world, and leaves 3.
   For example, it can't be that x1 = 99:
     "x1 > 99" would be false.
   Still possible:
     x1
     100
     101
     102

Answer: min(x1,100) = 100.
