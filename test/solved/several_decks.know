deal a[2], has from K, 10, 10, 2
deal b[2] from 2, 10, K
deal d[1] from 3, 1
choose sum from 1..2
given a = b and d has 2 * sum - 1 and sum(d, sum) > 2
Ann sees copies(a, 10), a has has
ask a, b, d
Ann: I don't know a
