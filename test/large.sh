#!/bin/sh
# Runs the built program, $PROGRAM, on five large puzzles. Each checksum is that of all that the
# program printed before it was tuned.
set -eu

# Takes a command, its exit code, a line that it prints and the checksum, and reads the puzzle.
expect_output() {
  code=0
  "$PROGRAM" "$1" - > out 2> err || code=$?
  if [ "$code" != "$2" ] || ! grep -qxF -- "$3" out err || [ "$(cksum < out)" != "$4" ]; then
    echo "expected exit code $2, '$3' and checksum $4, but got exit code $code and:"
    cat out err
    exit 1
  fi
}

expect_output search 0 'Tried 5,000 dialogues, of which 56 left one answer.' '1007979538 2451' <<END
choose x, y from 2..3000
given x < y
Sam sees x + y
Pat sees x * y
Dee sees y - x
ask x, y
END

expect_output search 0 'Tried 5,000 dialogues, of which 282 left one answer.' '338803542 2063' <<END
deal a, b, c, d, e from 1..26
Ann sees a, b
Bob sees c + d, e
Cy sees a + c + e, max(b, d)
Ann wonders whether a + b > c + d
Bob wonders a
ask a
END

expect_output check 1 'The setup allows 48,979,002 worlds.' '4001234742 1472' <<END
choose x, y from 2..14000
given x < y and x + y <= 14000
Sam sees x + y
Pat sees x * y
ask x, y
Pat: I don't know the answer
meanwhile Sam: I know that Pat doesn't know the answer
Pat: now I know the answer
Sam: now I know the answer too
END

expect_output check 1 'The setup allows 1,498,500 worlds.' '403578786 1502' <<END
choose a, b, c from 1..1000
given a = b + c or b = a + c or c = a + b
Ann sees b, c
Bob sees a, c
Cy sees a, b
ask a, b, c
Ann: I don't know a
Bob: I don't know b
Cy: I don't know c
Ann: I know that a = 50
END

# This one can't be laid out in rows, so it takes the sweeps that go a world at a time.
expect_output search 0 'Tried 5,000 dialogues, of which 44 left one answer.' '2375627505 2295' <<END
choose x, y from 2..1500
given x < y
Sam sees x + y
Pat sees x * y
Dee sees gcd(x, y)
Dee wonders whether x % 3 = 0
ask x + 2 * y
END
