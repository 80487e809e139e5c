a (2 cards) and has are dealt from K, 10, 10, 2.
b (2 cards) is dealt from 2, 10, K.
d (1 card) is dealt from 3, 1.
sum is one of 1..2.
It's given that a = b and d has 2 * sum - 1 and sum(d, sum) > 2.
Ann sees copies(a, 10) and whether a has has.
All of this is common knowledge, and everyone is truthful and reasons perfectly.

1. Ann: "I don't know a."

Find a, b and d.

Solution
--------
The setup allows 5 worlds.

1. Ann: "I don't know a."
   That rules out 1 world, and leaves 4.
   For example, it can't be that a = {K, 2}, has = 10, b = {2, K}, d = {3}, sum = 2:
     Ann would see copies(a, 10) = 0, a has has is false, which fits only that world, and would know that a = {K, 2}.
   Still possible:
     a        has  b        d    sum
     {K, 10}  10   {10, K}  {3}  2
     {K, 10}  2    {10, K}  {3}  2
     {10, 2}  K    {2, 10}  {3}  2
     {10, 2}  10   {2, 10}  {3}  2

The reader can't tell, since 2 answers are left.
  a        b        d
  {K, 10}  {10, K}  {3}
  {10, 2}  {2, 10}  {3}
