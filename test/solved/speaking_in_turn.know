choose a, b from 0..1
given a + b > 0
Ann sees b
Bob sees a
ask a, b
Ann: I don't know a
Bob: I don't know b
Ann: now I know a
