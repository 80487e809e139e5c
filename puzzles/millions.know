title One in Four Million

choose x, y from 2..3000
given x < y
Sam sees x + y
Pat sees x * y
Dee sees y - x
ask x, y
