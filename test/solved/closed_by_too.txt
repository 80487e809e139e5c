x is one of 1..2.
y is one of 1..2.
Ann sees x.
Bob sees nothing.
All of this is common knowledge, and everyone is truthful and reasons perfectly.

1. Bob: "I know that Ann doesn't know y."
2. The narrator: "Ann knows that x = 1 too and y = 1."

Find x and y.

Solution
--------
The setup allows 4 worlds.

1. Bob: "I know that Ann doesn't know y."
   That rules nothing out.

2. The narrator: "Ann knows that x = 1 too and y = 1."
   That rules out 3 worlds, and leaves 1.
   For example, it can't be that x = 1, y = 2:
     "y = 1" would be false.
   Still possible:
     x  y
     1  1

Answer: x = 1, y = 1.
