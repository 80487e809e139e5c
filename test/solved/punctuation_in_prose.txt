Two cards – and then…

suit and n together are one of ♠ -1, ♠ 2, ♥ -1.
Ann sees suit.
All of this is common knowledge, and everyone is truthful and reasons perfectly.

1. Ann: "I know that n < 0."

Find suit and n.

Solution
--------
The setup allows 3 worlds.

1. Ann: "I know that n < 0."
   That rules out 2 worlds, and leaves 1.
   For example, it can't be that suit = ♠, n = -1:
     Ann would see suit = ♠, and couldn't rule out suit = ♠, n = 2, where:
       "n < 0" would be false.
   Still possible:
     suit  n
     ♥     -1

Answer: suit = ♥, n = -1.
