a (4 cards), b (4 cards) and c (4 cards) are dealt from 1..13.
Ann sees a.
Bob sees b.
Cy sees sum(c) and max(a, b).
All of this is common knowledge, and everyone is truthful and reasons perfectly.

1. Ann: "I know that sum(a) > sum(b)."
2. Bob: "I don't know whether c has 1."
3. Cy: "I know whether a has 13."
4. The narrator: "sum(a, b, 1) = 51."

Find product(a) and min(b, 20).

Solution
--------
The setup allows 450,450 worlds.

1. Ann: "I know that sum(a) > sum(b)."
   That rules out 418,950 worlds, and leaves 31,500.
   For example, it can't be that a = {1, 2, 3, 4}, b = {5, 6, 7, 8}, c = {9, 10, 11, 12}:
     "sum(a) > sum(b)" would be false.

2. Bob: "I don't know whether c has 1."
   That rules out 13,440 worlds, and leaves 18,060.
   For example, it can't be that a = {2, 10, 12, 13}, b = {1, 3, 4, 5}, c = {6, 7, 8, 9}:
     Bob would see b = {1, 3, 4, 5}, which fits 165 worlds, and would know that "c has 1" is false.

3. Cy: "I know whether a has 13."
   That rules out 16,202 worlds, and leaves 1,858.
   For example, it can't be that a = {1, 10, 12, 13}, b = {2, 3, 4, 5}, c = {6, 7, 8, 9}:
     Cy would see sum(c) = 30, max(a, b) = 13, and couldn't rule out a = {5, 10, 11, 12}, b = {2, 3, 4, 13}, c = {6, 7, 8, 9}, where:
       "a has 13" would be false.

4. The narrator: "sum(a, b, 1) = 51."
   That rules out 1,854 worlds, and leaves 4.
   For example, it can't be that a = {1, 10, 12, 13}, b = {2, 3, 4, 6}, c = {5, 7, 8, 11}:
     "sum(a, b, 1) = 51" would be false.
   Still possible:
     a                b             c
     {1, 10, 12, 13}  {2, 3, 4, 5}  {6, 7, 8, 11}
     {1, 10, 12, 13}  {2, 3, 4, 5}  {6, 7, 9, 11}
     {1, 10, 12, 13}  {2, 3, 4, 5}  {6, 8, 9, 11}
     {1, 10, 12, 13}  {2, 3, 4, 5}  {7, 8, 9, 11}

Answer: product(a) = 1560, min(b, 20) = 2.
