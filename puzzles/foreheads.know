title Foreheads
story Each of three people wears a number that only the other two can see.

choose a, b, c from 1..12
given a = b + c or b = a + c or c = a + b
Ann sees b, c
Bob sees a, c
Cy sees a, b
Ann wonders a
Bob wonders b
Cy wonders c
ask a, b, c
