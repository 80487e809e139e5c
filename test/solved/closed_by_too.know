choose x from 1..2
choose y from 1..2
Ann sees x
Bob sees nothing
ask x, y
Bob: I know that Ann doesn't know y
narrator: Ann knows that x = 1 too and y = 1
