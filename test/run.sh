#!/bin/sh
# Runs the built program, $PROGRAM, at its real size. It starts in an empty folder.
set -eu

# Runs the program, saves what it prints in the files out and err, and checks its exit code.
expect_exit() {
  expected_code=$1
  shift
  code=0
  "$PROGRAM" "$@" > out 2> err || code=$?
  if [ "$code" != "$expected_code" ]; then
    echo "$*: expected exit code $expected_code, but got $code: $(cat err)"
    exit 1
  fi
}

expect_line() {
  grep -qxF -- "$2" "$1" || { echo "expected '$2' in $1, but got: $(tail "$1")"; exit 1; }
}

sum_and_product() {
  cat <<END
choose x, y from 2..$1
given x < y and x + y <= $1
Sam sees x + y
Pat sees x * y
ask x, y
Sam: I know that Pat doesn't know x
Pat: now I know x
Sam: now I know x
END
}

# It's known that Freudenthal's puzzle gains a second answer when the sum may be 1,685.
sum_and_product 1684 > puzzle
expect_exit 0 check puzzle
expect_line out 'Answer: x = 4, y = 13.'
sum_and_product 1685 > puzzle
expect_exit 1 check puzzle
expect_line out '  4  61'

# This is the largest that fits in rows. It once missed them, and ran out of memory.
sum_and_product 65535 > puzzle
expect_exit 1 check puzzle
expect_line out 'The setup allows 1,073,610,756 worlds.'
expect_line out '  4   13'

# This goal might divide by zero, so it's tried in every one of those worlds.
echo 'narrator: y < 20' >> puzzle
expect_exit 0 search puzzle --goal '9 / (y - x) = 1'
expect_line out 'Answer: x = 4, y = 13.'

# Takes the program's arguments.
expect_too_large() {
  expect_exit 2 "$@"
  grep -qF 'narrow the puzzle or raise --memory' err && [ ! -s out ] || { cat out err; exit 1; }
}

# These would take from 17 GB up. The first two have no rows, and the last needs a huge table.
sum_and_product 65536 > puzzle
expect_too_large check puzzle
sum_and_product 60000 | sed 's/from 2/from 0/; s/ and x + y.*//' > puzzle
expect_too_large check puzzle
{ sum_and_product 65535 | head -n 5; echo "Pat: I don't know x + y"; } > puzzle
expect_too_large check puzzle

# Each row has a few worlds, with long gaps between them.
cat > puzzle <<END
choose x, y from 1..60000
given y % 5000 < 5
Ann sees x + 2 * y
ask x, y
Ann: I know the answer
END
expect_exit 1 check puzzle
expect_line out "The reader can't tell, since 9,994 answers are left."

# If 21 muddy children all stay unsure for 20 rounds, they must all be muddy.
faces=$(seq -s ', ' -f 'face%g' 21)
{
  echo "choose $faces from 0..1"
  echo "given max($faces) = 1"
  for child in $(seq 21); do
    echo "Child$child sees $(seq -f 'face%g' 21 | grep -vx "face$child" | paste -sd, -)"
  done
  echo "ask min($faces)"
  for _ in $(seq 20); do
    echo "Child1: I don't know face1"
    for child in $(seq 2 21); do echo "meanwhile Child$child: I don't know face$child"; done
  done
} > puzzle
expect_exit 0 check puzzle
expect_line out 'The setup allows 2,097,151 worlds.'
expect_line out '    That rules out 21 worlds, and leaves 1.'
expect_line out "Answer: min($faces) = 1."

cat > setup <<END
choose x, y from 2..3000
given x < y
Sam sees x + y
Pat sees x * y
Dee sees y - x
ask x, y
END
expect_exit 0 draft setup
mv out puzzle
expect_exit 0 check puzzle
expect_line out 'The setup allows 4,495,501 worlds.'

# A goal leads somewhere else, and its draft can be run again.
goal='x = 2925 and y = 2944'
expect_exit 0 draft setup --goal "$goal"
mv out puzzle
expect_exit 0 check puzzle
expect_line out 'Answer: x = 2925, y = 2944.'
expect_exit 0 draft puzzle --goal "$goal"
cmp out puzzle

# No line is too long, but together they have a million conditions.
chain=$(printf '=y%.0s' $(seq 2000))
{
  echo "choose x, y from 1..9"
  for _ in $(seq 500); do echo "given y$chain"; done
  echo "given x = 2 * y + 7"
  echo "ask x, y"
} > puzzle
expect_exit 0 check puzzle
expect_line out 'Answer: x = 9, y = 1.'

# There are 2.6 million poker hands, and a sum only tells the two lowest and the two highest.
cat > setup <<END
deal a[5] from 1..52
Ann sees sum(a)
Bob sees product(a)
ask a
END
cat setup - > puzzle <<END
narrator: a has 52 or copies(a, 2) = 1
Ann: I know a
Bob: I know that min(a) > 2
Ann: I know that not a has 47
END
expect_exit 0 check puzzle
expect_line out 'The setup allows 2,598,960 worlds.'
expect_line out 'Answer: a = {48, 49, 50, 51, 52}.'
expect_exit 0 draft setup
mv out puzzle
expect_exit 0 check puzzle

# These 399 million deals can be numbered, but not kept.
printf 'deal a[7], b[7], c[7] from 1..21\nask a\n' > puzzle
expect_too_large check puzzle --memory 1000
