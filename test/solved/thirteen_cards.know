deal a[4], b[4], c[4] from 1..13
Ann sees a
Bob sees b
Cy sees sum(c), max(a, b)
ask product(a), min(b, 20)
Ann: I know that sum(a) > sum(b)
Bob: I don't know whether c has 1
Cy: I know whether a has 13
narrator: sum(a, b, 1) = 51
