title Neighbors
story Ann and Bob are each told a number in secret, and the two differ by one.

choose a from 1..4
choose b from 1..5
given abs(a - b) = 1
Ann sees a
Bob sees b
ask a, b
