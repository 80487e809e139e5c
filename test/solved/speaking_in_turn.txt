a and b are each one of 0..1.
It's given that a + b > 0.
Ann sees b.
Bob sees a.
All of this is common knowledge, and everyone is truthful and reasons perfectly.

1. Ann: "I don't know a."
2. Bob: "I don't know b."
3. Ann: "Now I know a."

Find a and b.

Solution
--------
The setup allows 3 worlds.

1. Ann: "I don't know a."
   That rules out 1 world, and leaves 2.
   For example, it can't be that a = 1, b = 0:
     Ann would see b = 0, which fits only that world, and would know that a = 1.
   Still possible:
     a  b
     0  1
     1  1

2. Bob: "I don't know b."
   That rules out 2 worlds, and leaves 0.
   For example, it can't be that a = 0, b = 1:
     Bob would see a = 0, which fits only that world, and would know that b = 1.

There's no answer, since step 2 can't happen in any world.
