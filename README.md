# Now I Know Your Number

`know` sets and checks puzzles in which people say that they don't know something, until suddenly
they do. You describe the hidden cards or numbers, and what each character sees. It checks your
dialogue or searches thousands for a good one, and prints the solution step by step.

    stet build -o tmp/know

    tmp/know check puzzles/birthday.know        # solve a puzzle, and see if it has one answer
    tmp/know search puzzles/two_numbers.know    # find a dialogue, and print it with its solution
    tmp/know search puzzles/millions.know       # the same, with 4.5 million worlds
    tmp/know draft puzzles/foreheads.know --seed 2 > tmp/new.know    # keep one, to edit or check

A step of a solution looks like this:

    2. Bernard: "Now I know the answer."
       That rules out 2 worlds, and leaves 3.
       For example, it can't be that month = July, day = 14:
         Bernard would see day = 14, and couldn't rule out month = August, day = 14.

`search` and `draft` go on from any dialogue that the file has. They take `--tries` (5000 by
default), `--rounds` (6), `--depth`, which is how far "know" may nest (2), and `--seed` (1).

The exit code is 0 if there's exactly one answer, 1 if there isn't or a search finds nothing to add,
2 for a mistake in the input, and 3 if output was lost.

## Writing a puzzle

    title Sum and Product
    story Sam is told the sum of two numbers, and Pat their product.

    choose x, y from 2..99
    given x < y and x + y <= 100   # Everyone knows this.
    Sam sees x + y
    Pat sees x * y
    ask x, y

    Pat: I don't know the answer
    meanwhile Sam: I know that Pat doesn't know the answer
    Pat: now I know the answer
    Sam: now I know the answer too

| Line | Meaning |
|-|-|
| `choose a, b from 1..9` | Each takes any of the values. |
| `deal a, b from red, red, white` | Each takes a card out of the deck. |
| `pick month, day from May 15, June 17` | Together they take one of the rows. |
| `given a < b` | Only the worlds that meet this are possible. |
| `Ann sees a + b, a > b` | Introduces a character, who may also see `nothing`. |
| `Ann wonders b`, `Ann wonders whether a > b` | What a search has her talk about. By default, it's the answer. |
| `ask a, b` | What the reader has to find, which is called `the answer`. |
| `Ann: …` | A new round, in which she says something that she knows. |
| `narrator: …` | A new round, in which everyone is told something true. |
| `meanwhile Bob: …` | Said at the same time as the statement above. |

Define a name before you use it. A line that ends with a comma goes on to the next.

- **Numbers** have `+ - * / %`, `abs`, `min`, `max`, `gcd`, and `count`, as in `count(a = 1, b > 2)`.
- **Conditions** have `= != < <= > >=`, which chain, `prime(x)`, `not`, `and` and `or`.
- **Words,** such as `red`, have only `=` and `!=`. In a deck like `2..10, J, Q`, every card is a word.
- **Knowledge** is `I know …`, `I don't know …`, `Bob knows …` or `Bob doesn't know …`, followed by
  values (`a, b`), by `that` and a statement, or by `whether` and a statement. Those two reach to the
  end of the line, a closing parenthesis or `but`, which is a looser `and`. The words `now`, `still`,
  `too` and `either` are decoration.

## How it works

Each way that the values can fall has a mixed-radix code (src/space.stet). Those that meet the givens
are found (src/census.stet) and numbered (src/worlds.stet), and the survivors are a bit vector
(src/world_set.stet). Each character's view labels the worlds by group (src/labels.stet), and one
"knows" is a sweep of those groups (src/groups.stet). src/judge.stet nests the sweeps, and
src/search.stet is a beam search, which can miss a dialogue that exists.

Most of the speed comes from *rows*, in which only the last variable changes (src/grid.stet).

| Along a row | For example | What happens |
|-|-|-|
| A given compares values that change by equal steps | `a = b + c` | It's solved for the whole row (src/linear.stet). |
| A view is level, or changes by 1 | `x`, `x + y` | It's swept a word of worlds at a time (src/sliding.stet). |
| A view takes longer strides | `x * y` | It's swept like a sieve (src/sieve.stet), or just the groups that can have changed are looked up (src/probe.stet). |

Rows need all of these:
- The last draw is from one range of at least 8 numbers, and no dealt deck has repeated cards.
- No formula might overflow or divide by zero.
- Every view changes by equal steps, which `gcd(x, y)` doesn't, and has fewer than 2^32 values in its
  range. A stride can't be 0 in any row, as it is for `x * y` if x can be 0.
- The rows aren't nearly empty, and a level or unit view has at most 2 values in its range for each
  world.
- If a view takes strides, there are at most 65,534 rows, and fewer than 2^32 bits once each row is
  padded to a power of two. Below 17 million worlds, it also has at most 16 values in its range for
  each world, or as few as 4 if there are tens of thousands of rows.

Otherwise the sweeps go a world at a time (src/sweep.stet). The answers are the same either way.

These are the times on four cores. test/large.sh has the puzzles.

| Run | Worlds | Time | Memory |
|-|-|-|-|
| Search on a sum, a product and a difference | 4.5 million | 75 ms | 35 MB |
| Search on five cards | 7.9 million | 50 ms | 38 MB |
| Check Sum and Product | 49 million | 40 ms | 38 MB |
| The same, up to 65535 | 1.1 billion | 1.6 s | 600 MB |
| Check three foreheads | 1.5 million of a billion | 15 ms | 21 MB |

Without rows, allow about ten times as long, and up to 70 bytes for each world, or more with more
characters. So Sum and Product from 2..65536, which has one row too many, would need tens of
gigabytes. Even in rows, it takes 4 bytes for each value in a strided view's range to ask whether its
character knows a value that wouldn't tell them the whole world. There can be up to 4,294,967,294 codes before the givens are applied.

## What's proved, and what isn't

**Proved,** for calls that return:
- Judging one statement of a round doesn't change the worlds that the next is judged against. That
  the round then leaves just the worlds that fit all its statements is only tested.
- A round sets no bit that was clear among its survivors. That no world comes back when the bit
  vector is compacted between rounds is only tested.
- The test for one answer passes just when some world survives, and all that do are in one of the
  answer's groups. Sorting the worlds into those groups is only tested.

**Checked on every run:** a generated puzzle is read back from its text and solved afresh. If it
didn't have exactly one answer, the program would panic and print no puzzle. Overflow and division by
zero in a formula are reported as mistakes.

**Tested:** that a character knows a fact just when it holds throughout their group. Each kind of
sweep is compared with gathering the groups, and generated puzzles with a plain solver and a plain
search. Also solved givens against trying every code, generated puzzles against a separate reader,
deals against a plain dealer, classic puzzles against their published answers, the parser, the
explanations, and the built program on millions of worlds.
