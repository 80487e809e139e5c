# Reviews

## 2027-01-08, of 2d7abb9

Four bugs were seen. None is in judging knowledge, dealing hands or reaching a goal.

### What was tried
- 30,000 random puzzles, with hands, words, repeated cards, and nested and simultaneous statements, against
  a solver written for this review. The counts, tables, example worlds, answers and exit codes all agreed.
- Each was also drafted with no goal and with three. All 6,900 new dialogues had one answer, reached any
  goal, needed every round and read back. `--memory 1` changed none that it let through.
- 300 searches for goals, on up to 245,000 worlds, gave the same puzzle in rows, without rows and on one core.
- Every world of five small puzzles as the goal, with the default tries and with 100 million.
- The 24 given cases, malformed goals, the largest options, cards at the ends of 64 bits, the largest
  deals, 20 characters, CRLF, a link, a full disk, a file twice over and one cut at every byte.

### Bugs, worst first

**1. A given about one hand takes minutes when a second hand is dealt.** This says that `a` is a run of five:

    deal a[5], b[2] from 1..52
    given max(a) - min(a) = 4
    ask a

Seconds would do. There are only 51,888 worlds, the same file without `b[2]` takes 0.1 s, and the same deal
with `given a = {1, 2, 3, 4, 5}` takes 4 s. On four cores, `check` prints nothing for 82 s, and then gives
the right counts. With `narrator: a has 1` added, `draft --goal "a has 5"` takes 160 s to print the file
unchanged. Likewise, `deal a[2] from 1..92682` with `given sum(a) = 10` takes 68 s to find its 4 worlds.

**2. An ellipsis in a deck becomes a card, and an impossible puzzle passes.** Many editors turn `...` into `…`.

    deal a, b, c, d from A, 2, …, K
    Ann sees a, b, c
    ask d
    Ann: I know that d = K

By rule 6 in NOTES.md, this should be a mistake on line 1, as it is with three dots. `check` poses the puzzle
as "dealt from A, 2, …, K", solves it for a deck of four cards, prints "Answer: d = K." and exits 0. A reader
takes that deck to have 13 cards, and then Ann can't know: with `A, 2..10, J, Q, K`, there's no answer. Other
punctuation does the same. With full-width commas, `choose a from red，green，blue` and `ask a` has one
world, and exits 0.

**3. A file of 288 bytes takes 4.9 GB, whatever `--memory` says.** No author is likely to write it.

    python3 -c 'print("choose x from 1..3\ngiven " + "0<count("*23 + "x=1" + ")<2"*23 + "\nask x")' |
      tmp/know check - --memory 10

It has three worlds, and is far inside the limits on length and nesting, so it should be solved at once or
refused (rule 7). README.md says that formulas only matter in a file of megabytes, or with a very long `ask`
line. It takes 10 s and 4,883 MB, and exits 0. With 20 in place of 23, it takes 618 MB.

**4. A search blames a line that isn't in the file.** No author is likely to write this either.

    python3 -c 'print("choose x, y from 1..9\ngiven x <= y\nSam sees x + y\nPat sees x * y\n"
      + "Pat wonders whether " + "not "*127 + "x = 2\nask x")' | tmp/know draft -

`check` reads these six lines without complaint, so `draft` should print a puzzle, or exit 1 if it has none.
With one `not`, which means the same, it prints one. It exits 2 with "line 8: this is nested too deeply".

### For the owner to decide
- **A goal that's reached with several answers.** The ticket says that if the file's dialogue reaches the goal,
  it's printed with exit 0. With `choose x, y from 1..3`, `Ann sees x`, `ask x, y` and `Ann: x = 1`,
  `draft --goal "x = 1"` exits 1. That agrees with SPEC.md, and is the open question in NOTES.md.
- **The default search misses goals that can be reached.** On puzzles/foreheads.know it finds 99 of the 123
  endings that more tries find. README.md suggests more rounds, but fewer can be what helps:
  `--goal "a = 6 and b = 8 and c = 2"` gives up with 616 tries left, and succeeds with `--rounds 4`.
- **A second `--goal` silently replaces the first.** On puzzles/two_numbers.know, `--goal x=3 --goal y=8` ends
  at x = 2, y = 8, with exit 0.
- **A `#` inside a card starts a comment.** `choose n from C, F#, G, A` is read as the two cards C and F,
  with no warning. The printed setup does show that.
- **A refused run can first go over `--memory`,** as README.md says. `deal a[7] from 1..52` takes 53 MB under
  `--memory 1`.

## 2027-01-08, a second review, of 6935294

Three more bugs were seen, two in reading a file and one in `--memory`. The code is the same as above.

### What was tried
- 60,000 random puzzles, many with arithmetic near 32 and 64 bits or a division by zero, against a new solver
  that also predicts mistakes. It agreed on the 33,268 that have one, and on the others' counts and answers.
- The sample puzzles, 60,000 times with a token or two changed, and 30,000 times with names such as `has`,
  `max`, `too` and `knows`. Nothing panicked, no name changed a count, and every draft read back.
- About 680 puzzles of up to 30 million worlds, checked and drafted, and 930 sparse ones on up to 4 billion
  codes. Any that took over 40 MB was run again under a lower `--memory`. 611 were compared with their
  two draws swapped, and the counts agreed.
- Ten million tries, 300 rounds, 22 muddy children, a dialogue of 20,000 rounds, a `pick` of a million rows,
  4,294,967,294 worlds in one range, the count of primes below 100 million, and strong pseudoprimes.
- Dates, scores, emoji, Hebrew, UTF-16, a folder, closed input and output, and the program piped into itself.

### Bugs, worst first

**1. In a `pick`, a hyphen between numbers becomes a minus sign, and an impossible puzzle passes.**

    pick home, away from 3-0, 2-1
    Ann sees home + away
    ask home, away
    Ann: I know that home = 3

README.md puts spaces between a row's values, so by rule 6 this should be a mistake on line 1. Or else, both
scores total 3, so Ann can't know and there's no answer, as with `3 0, 2 1`. `check` poses the puzzle as "one
of 3-0, 2-1", solves it with `away = -1`, prints "Answer: home = 3, away = 0." and exits 0. Dates do the same:
`pick y, m, d from 1990-05-15, 1990-07-16` has the months -5 and -7, so `narrator: m < 6` rules nothing out.

**2. A check of 600,000 worlds takes 463 MB under `--memory 10`.**

    choose x, y from 1..60000
    given y <= 5 or y > 59995
    Ann sees x + 2 * y
    ask x, y
    Ann: I know the answer

It should keep near 10 MB or be refused (rule 7). None of the shortfalls that README.md lists applies, since
no row is empty, and it's the same on one core. It goes ahead and takes 463 MB. With `choose y, x` it takes
4 MB. With `given y % 5000 < 5` as the given, it takes 554 MB under `--memory 100`.

**3. The check for thousands separators errs both ways.** Few authors will meet it.

    choose x from 500,1,000
    ask x
    narrator: x > 100

NOTES.md makes anything that reads as a number with such separators a mistake, so this should exit 2. `check`
takes the cards to be 500, 1 and 0, prints "Answer: x = 500." and exits 0. Likewise `1,000,2,000` is read as
1, 0 and 2, and `1..1,00,000`, as it's written in India, as 1 and 0. In the other direction, `min(x1,100)` is
sound if `x1` is a name, but it exits 2 with "write `1,100` as `1100` if it's one number".

### For the owner to decide
- **A deck with many repeats is slow, however few worlds it makes.** Dealing 20 names from 17 villagers, two
  wolves and a seer makes 3,420 worlds. `check` takes 30 s, and `draft` 70 s. README.md says how such deals
  count toward the limit, but not that they take the time too.
- **A search's estimate can be more than 60 times too high,** where README.md says 30. With 16 muddy children
  who each wonder about their own face, `draft --depth 3` is refused at the default 4,000 MB. With
  `--memory 20000`, it takes 66 MB and 0.6 s.
- **Leading zeros are dropped without warning.** `choose code from 001, 010, 100, 01, 10` has three worlds.
- **A `story` can't have a right-to-left mark** (U+200F), as Hebrew or Arabic text may. It's refused as
  "a control character".
