# How it works

This page is for programmers, and for authors whose puzzles have millions of worlds. README.md has the
language, the limits and what's proved, and NOTES.md has the rules.

## Reading a file

src/source_lines.stet cleans the lines, and has src/misreading.stet refuse what would be misread.
src/puzzle_file.stet then reads each line, with src/expression.stet for its formulas and src/draws.stet
for a `choose`, a `deal` or a `pick`. A deck is counted before it's written out (src/written_deck.stet),
and every new name is checked (src/naming.stet).

## Solving a puzzle

In the claims, an *assignment* is a value for every variable, and a *hand* is always some cards.
src/scene.stet says what a dialogue means, and src/question.stet what a sweep has to find. The claims
are on the code that the program runs, and the longer lemmas are in src/proofs/.

Each way that the values can fall has a mixed-radix code (src/space.stet). Those that meet the givens
are found (src/census.stet) and numbered (src/worlds.stet), and the survivors are a bit vector
(src/world_set.stet). Each character's view labels the worlds by group (src/labels.stet), and one
"knows" is a sweep of those groups (src/groups.stet). src/judge.stet nests the sweeps, and
src/search.stet is a beam search, which can miss a dialogue that exists.

A hand's value is its number among those that its deck can make (src/hands.stet), and a whole deal of
hands is one digit of the code (src/deal.stet). Cards are worked out from those numbers when they're
needed, so no list of hands is kept.

## Rows

Most of the speed comes from *rows*, in which only the last variable changes (src/grid.stet).

| Along a row | For example | What happens |
|-|-|-|
| A given compares values that change by equal steps | `a = b + c` | It's solved for the whole row (src/linear.stet). |
| A view is level, or changes by 1 | `x`, `x + y` | It's swept a word of worlds at a time (src/sliding.stet). |
| A view takes longer strides | `x * y` | It's swept like a sieve (src/sieve.stet), or just the groups that can have changed are looked up (src/probe.stet). |

Rows need all of these:
- The last draw is from one range of at least 8 numbers, and has no hand of more than one card.
- No dealt deck has repeated cards, unless it's all for one such hand.
- No formula might overflow or divide by zero.
- Every view changes by equal steps, which `gcd(x, y)` doesn't, and has fewer than 2^32 values in its
  range. A stride can't be 0 in any row, as it is for `x * y` if x can be 0.
- The rows aren't nearly empty, and a view that's level or changes by 1 has at most 2 values in its
  range for each world.
- If a view takes strides, there are at most 65,534 rows, and fewer than 2^32 bits once each row is
  padded to a power of two. Below 17 million worlds, it also has at most 16 values in its range for
  each world, or as few as 4 if there are tens of thousands of rows.

Otherwise the sweeps go a world at a time (src/sweep.stet). The answers are the same either way.

Sum and Product up to 65535 has rows. From 1..65535 or 2..65536 it has one row too many, and so is
refused for its memory. Choosing the smaller number from just the lower half of that range brings the
rows back.

## Speed

These are the times on four cores. The scripts in test/ have the puzzles.

| Run | Worlds | Time | Memory |
|-|-|-|-|
| Search on a sum, a product and a difference | 4.5 million | 75 ms | 35 MB |
| Search on five cards | 7.9 million | 50 ms | 38 MB |
| Check Sum and Product | 49 million | 40 ms | 38 MB |
| The same, up to 65535 | 1.1 billion | 1.7 s | 600 MB |
| Check three foreheads | 1.5 million of a billion | 15 ms | 21 MB |

Without rows, allow about ten times as long for the sweeps. A few rounds on the 2.6 million hands of
`deal a[5] from 1..52` take about 0.3 s, and a search about a second.

## The memory estimate

The estimate (src/estimate.stet) depends only on the file and the options. Each part is added as soon as
its size is known, and before it's made, so a run may do some work before it's refused. A megabyte is a
million bytes. A *word* holds up to 32 neighboring worlds, and a *set* is 4 bytes for each word.

| Part | Bytes |
|-|-|
| A deck that isn't just one range, or deals a hand of more than one card | 150 for each card, or 400 if the deck has words such as `red` |
| Each size that's dealt along with such a hand, including its own and 1 for a single card | 8 × (size + 3) for each different card, and for one more |
| The worlds that meet the givens | 40 for each, or in rows 40 for each word |
| Finding them, if that costs more | For each row that has any, up to 600 for every 131,072 values of the last name |
| Each view that doesn't plainly tell the whole world | 4 for each world, or 80 if its range has more values than there are worlds or it might fail. In rows, 8 for each row. |
| The costliest round | 2 sets for each condition, `knows` and combination of them, and its largest table or sieve |
| A table for a character who's asked about | 4 for each group that their view could have, or none if it takes strides. It's 6 to 18, even with strides, to ask if they know a value that wouldn't plainly tell them the whole world. |
| A sieve, which a view that takes strides has in place of a table | 116 to 544 for each row, as the view's range rises to 8 million values, less 16 for each word. So it's nothing if the rows are long. |
| Counting the answers, if that costs more than a round | 1 for each answer that there could be |
| A view that takes strides | 2 sets for each value that its character may be asked about |

A search adds these, and the puzzle that it finds has to fit too.

| Part | Bytes |
|-|-|
| Each statement that it could make | 2,000, and 200 for each byte of its subject and of what's asked |
| Judging them | Four times as much as the worlds and a round of all those statements, in which a goal is one more condition |
| Each dialogue that it goes on with, in two rounds running, and up to 96 while it trims | 2 sets, those for strides, and the smaller of a set and a table for each part of a statement. These sets shrink to 8 bytes for each survivor. |
| Each dialogue that it tries in those rounds, or has solved | 500, and 8 for each of its rounds |

README.md says [how far off the estimate can be](README.md#memory).
