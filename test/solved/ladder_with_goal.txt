a and b are dealt from 1..6.
It's given that abs(a - b) = 1 and a != 6.
Ann sees a.
Bob sees b.
All of this is common knowledge, and everyone is truthful and reasons perfectly.

1. At the same time:
     Ann: "I don't know the answer."
     Bob: "I don't know the answer."
2. At the same time:
     Ann: "I still don't know the answer."
     Bob: "I still don't know the answer."

Find a and b.

Solution
--------
The setup allows 9 worlds.

1. At the same time:
     Ann: "I don't know the answer."
     Bob: "I don't know the answer."
   That rules out 4 worlds, and leaves 5.
   For example, it can't be that a = 1, b = 2:
     Ann would see a = 1, which fits only that world, and would know that a = 1, b = 2.
   Still possible:
     a  b
     2  3
     3  2
     3  4
     4  3
     5  4

2. At the same time:
     Ann: "I still don't know the answer."
     Bob: "I still don't know the answer."
   That rules out 4 worlds, and leaves 1.
   For example, it can't be that a = 2, b = 3:
     Ann would see a = 2, which fits only that world, and would know that a = 2, b = 3.
   Still possible:
     a  b
     3  4

Answer: a = 3, b = 4.
