Russian Cards
=============
a (3 cards), b (3 cards) and c are dealt from 0..6.
Ann sees a.
Bob sees b.
Cy sees c.
All of this is common knowledge, and everyone is truthful and reasons perfectly.

1. Ann: "a = {2, 0, 1} or a = {0, 3, 4} or a = {0, 5, 6} or a = {1, 3, 5} or a = {6, 4, 2}."
2. Bob: "I know a, but Cy doesn't know whether a has 2."
3. Bob: "c = 6."
4. The narrator: "Not b has c - 4 and b has 3."

Find a and b.

Solution
--------
The setup allows 140 worlds.

1. Ann: "a = {2, 0, 1} or a = {0, 3, 4} or a = {0, 5, 6} or a = {1, 3, 5} or a = {6, 4, 2}."
   That rules out 120 worlds, and leaves 20.
   For example, it can't be that a = {0, 1, 3}, b = {2, 4, 5}, c = 6:
     "a = {2, 0, 1} or a = {0, 3, 4} or a = {0, 5, 6} or a = {1, 3, 5} or a = {6, 4, 2}" would be false.

2. Bob: "I know a, but Cy doesn't know whether a has 2."
   That rules out 3 worlds, and leaves 17.
   For example, it can't be that a = {0, 3, 4}, b = {1, 5, 6}, c = 2:
     Cy would see c = 2, which fits 3 worlds, and would know that "a has 2" is false.

3. Bob: "c = 6."
   That rules out 14 worlds, and leaves 3.
   For example, it can't be that a = {0, 1, 2}, b = {3, 4, 6}, c = 5:
     "c = 6" would be false.
   Still possible:
     a          b          c
     {0, 1, 2}  {3, 4, 5}  6
     {0, 3, 4}  {1, 2, 5}  6
     {1, 3, 5}  {0, 2, 4}  6

4. The narrator: "Not b has c - 4 and b has 3."
   That rules out 2 worlds, and leaves 1.
   For example, it can't be that a = {0, 3, 4}, b = {1, 2, 5}, c = 6:
     "not b has c - 4 and b has 3" would be false.
   Still possible:
     a          b          c
     {0, 1, 2}  {3, 4, 5}  6

Answer: a = {0, 1, 2}, b = {3, 4, 5}.
