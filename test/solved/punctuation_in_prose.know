story Two cards – and then…
pick suit, n from ♠ -1, ♠ 2, ♥ -1  # 红、绿…
Ann sees suit
ask suit, n
Ann: I know that n < 0
