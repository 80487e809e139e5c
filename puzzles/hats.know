title Three Hats
story Three people stand in a line, and each can see only the hats in front of them.

deal back, middle, front from red, red, red, white, white
Ann sees middle, front
Bob sees front
Cy sees nothing
ask front

Ann: I don't know back
Bob: I don't know middle
Cy: now I know front
