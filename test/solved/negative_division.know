choose x from -7..7
ask x / 2, x % -2
narrator: x != 0
narrator: 7 / x != 7
