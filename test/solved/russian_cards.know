title Russian Cards
deal a[3], b[3], c from 0..6
Ann sees a
Bob sees b
Cy sees c
ask a, b
Ann: a = {2, 0, 1} or a = {0, 3, 4} or a = {0, 5, 6} or a = {1, 3, 5} or a = {6, 4, 2}
Bob: I know a, but Cy doesn't know whether a has 2
Bob: c = 6
narrator: not b has c - 4 and b has 3
