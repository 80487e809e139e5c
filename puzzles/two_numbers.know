title Now I Know Your Number
story Sam is told the sum of two numbers, and Pat is told their product.

choose x, y from 1..9
given x <= y
Sam sees x + y
Pat sees x * y
ask x, y
