title Stamps
story There are four red stamps and four green. Two are stuck on each forehead, and two are put away.

deal a[2], b[2], c[2] from red, red, red, red, green, green, green, green
Ann sees b, c
Bob sees a, c
Cy sees a, b
ask b

Ann: I don't know a
Bob: I don't know b
Cy: I don't know c
Ann: I still don't know a
Bob: now I know b
