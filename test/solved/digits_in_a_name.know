choose x1 from 99..102
ask min(x1,100)
narrator: x1 > 99
