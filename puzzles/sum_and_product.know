title Sum and Product
story Freudenthal's "impossible puzzle" of 1969.

choose x, y from 2..99
given x < y and x + y <= 100
Sam sees x + y
Pat sees x * y
ask x, y

# Sam usually says "I knew that you didn't", which is about the worlds from before Pat spoke.
Pat: I don't know the answer
meanwhile Sam: I know that Pat doesn't know the answer
Pat: now I know the answer
Sam: now I know the answer too
