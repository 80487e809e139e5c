title The Muddy Children
story Three children can see each other's faces, but not their own.

choose a, b, c from clean, muddy
Ann sees b, c
Bob sees a, c
Cy sees a, b
ask a, b, c

narrator: a = muddy or b = muddy or c = muddy
Ann: I don't know a
meanwhile Bob: I don't know b
meanwhile Cy: I don't know c
Ann: now I know a
meanwhile Bob: now I know b
meanwhile Cy: I still don't know c
