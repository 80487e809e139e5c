# Now I Know Your Number

`know` sets and checks puzzles in which people say that they don't know something, until suddenly
they do. You describe the hidden cards or numbers, and what each character sees. It checks your
dialogue or searches thousands for a good one, and prints the solution step by step.

    stet build -o tmp/know

    tmp/know check puzzles/birthday.know        # solve a puzzle, and see if it has one answer
    tmp/know search puzzles/two_numbers.know    # find a dialogue, and print it with its solution
    tmp/know search puzzles/millions.know       # the same, with 4.5 million worlds
    tmp/know draft puzzles/foreheads.know --seed 2 > tmp/new.know    # keep one, to edit or check

A step of a solution looks like this:

    2. Bernard: "Now I know the answer."
       That rules out 2 worlds, and leaves 3.
       For example, it can't be that month = July, day = 14:
         Bernard would see day = 14, and couldn't rule out month = August, day = 14.

`search` and `draft` go on from any dialogue that the file has. They take `--tries` (5000 by
default), `--rounds` (6), `--depth`, which is how far "know" may nest (2), and `--seed` (1).

The exit code is 0 if there's exactly one answer, 1 if there isn't or a search finds nothing to add,
2 for a mistake in the input, and 3 if output was lost.

## Writing a puzzle

    title Sum and Product
    story Sam is told the sum of two numbers, and Pat their product.

    choose x, y from 2..99
    given x < y and x + y <= 100   # Everyone knows this.
    Sam sees x + y
    Pat sees x * y
    ask x, y

    Pat: I don't know the answer
    meanwhile Sam: I know that Pat doesn't know the answer
    Pat: now I know the answer
    Sam: now I know the answer too

| Line | Meaning |
|-|-|
| `choose a, b from 1..9` | Each takes any of the values. |
| `deal a, b from red, red, white` | Each takes a card out of the deck. |
| `pick month, day from May 15, June 17` | Together they take one of the rows. |
| `given a < b` | Only the worlds that meet this are possible. |
| `Ann sees a + b, a > b` | Introduces a character, who may also see `nothing`. |
| `Ann wonders b`, `Ann wonders whether a > b` | What a search has her talk about. By default, it's the answer. |
| `ask a, b` | What the reader has to find, which is called `the answer`. |
| `Ann: …` | A new round, in which she says something that she knows. |
| `narrator: …` | A new round, in which everyone is told something true. |
| `meanwhile Bob: …` | Said at the same time as the statement above. |

Define a name before you use it. A line that ends with a comma goes on to the next. A line may
have at most 5,000 characters, apart from its spaces and its comment, and lines that go on count as one.
`title`, `story`, `choose`, `deal` and `pick` have no such limit. A search passes over any statement that
would be too long.

- **Numbers** have `+ - * / %`, `abs`, `min`, `max`, `gcd`, and `count`, as in `count(a = 1, b > 2)`.
- **Conditions** have `= != < <= > >=`, which chain, `prime(x)`, `not`, `and` and `or`.
- **Words,** such as `red`, have only `=` and `!=`. In a deck like `2..10, J, Q`, every card is a word.
- **Knowledge** is `I know …`, `I don't know …`, `Bob knows …` or `Bob doesn't know …`, followed by
  values (`a, b`), by `that` and a statement, or by `whether` and a statement. Those two reach to the
  end of the line, a closing parenthesis or `but`, which is a looser `and`. A `too` or an `either` closes
  the innermost `knows` that's still open. Otherwise those words, `now` and `still` are decoration.

## How it works

Each way that the values can fall has a mixed-radix code (src/space.stet). Those that meet the givens
are found (src/census.stet) and numbered (src/worlds.stet), and the survivors are a bit vector
(src/world_set.stet). Each character's view labels the worlds by group (src/labels.stet), and one
"knows" is a sweep of those groups (src/groups.stet). src/judge.stet nests the sweeps, and
src/search.stet is a beam search, which can miss a dialogue that exists.

Most of the speed comes from *rows*, in which only the last variable changes (src/grid.stet).

| Along a row | For example | What happens |
|-|-|-|
| A given compares values that change by equal steps | `a = b + c` | It's solved for the whole row (src/linear.stet). |
| A view is level, or changes by 1 | `x`, `x + y` | It's swept a word of worlds at a time (src/sliding.stet). |
| A view takes longer strides | `x * y` | It's swept like a sieve (src/sieve.stet), or just the groups that can have changed are looked up (src/probe.stet). |

Rows need all of these:
- The last draw is from one range of at least 8 numbers, and no dealt deck has repeated cards.
- No formula might overflow or divide by zero.
- Every view changes by equal steps, which `gcd(x, y)` doesn't, and has fewer than 2^32 values in its
  range. A stride can't be 0 in any row, as it is for `x * y` if x can be 0.
- The rows aren't nearly empty, and a view that's level or changes by 1 has at most 2 values in its
  range for each world.
- If a view takes strides, there are at most 65,534 rows, and fewer than 2^32 bits once each row is
  padded to a power of two. Below 17 million worlds, it also has at most 16 values in its range for
  each world, or as few as 4 if there are tens of thousands of rows.

Otherwise the sweeps go a world at a time (src/sweep.stet). The answers are the same either way.

These are the times on four cores. The scripts in test/ have the puzzles.

| Run | Worlds | Time | Memory |
|-|-|-|-|
| Search on a sum, a product and a difference | 4.5 million | 75 ms | 35 MB |
| Search on five cards | 7.9 million | 50 ms | 38 MB |
| Check Sum and Product | 49 million | 40 ms | 38 MB |
| The same, up to 65535 | 1.1 billion | 1.7 s | 600 MB |
| Check three foreheads | 1.5 million of a billion | 15 ms | 21 MB |

Without rows, allow about ten times as long, and up to 70 bytes for each world, or more with more
characters. Nothing checks that there's enough memory, and these cases need the most:
- Sum and Product from 1..65535 or 2..65536 has one row too many, and needs tens of gigabytes. Choosing
  the smaller number from just the lower half of that range brings it back to 600 MB.
- Even in rows, it takes 4 bytes for each value in a strided view's range to ask whether its character
  knows a value that wouldn't plainly tell them the whole world. Up to 65535, `Pat knows x + y` takes
  17 GB.
- A range that shares its deck, as in `0, 5..50000000`, is written out, at about 40 bytes for each card.

There can be up to 4,294,967,294 codes before the givens are applied. A deal from a deck with repeated
cards takes as many codes as a `choose` would.

## What's proved, and what isn't

src/scene.stet says what a dialogue means, and src/question.stet what a sweep has to find. The claims
are on the code that the program runs, and the longer lemmas are in src/proofs/. The rules are
numbered as in NOTES.md.

**Proved,** of a puzzle once it has been parsed, whenever the program gets as far as an answer:
- **Knowledge (1).** A character knows a fact, or a value, in exactly those survivors where it holds,
  or is the same, in every survivor that looks the same to them. That's so at any depth of nesting,
  for every kind of sweep, however it's split among cores, and for a finding that's handed on from an
  earlier round.
- **Groups (1).** Two worlds share a group just if all that the character sees has the same values in
  both.
- **Rounds (2).** A round leaves exactly the survivors in which all of its statements could be made.
  Each is judged against the same earlier worlds, so their order makes no difference. No world is left
  in which one of them was false.
- **One answer (3).** A puzzle is reported to have one answer just if its whole dialogue leaves some
  world, and all that it leaves agree on what's asked.
- **Worlds (4).** There's one world for each code that the decks can supply and that meets the givens,
  whether those are solved or tried. There's no other world, and no two have the same values.
- **No return (5).** A world that has been ruled out never comes back. Compacting a set keeps the same
  worlds. An intersection or a difference has just the worlds that it should, and only goes word by
  word if each slot is the same world in both sets.
- **Table sizes.** Without rows, a view has at most 8 labels for each world, however many the givens
  have ruled out. The times and the memory above are only measured.

**Checked on every run:** a generated puzzle is read back from its text and solved afresh. It's proved
that one is only returned if that text's dialogue leaves exactly one answer. If the search proposed
any other, the program would panic and print no puzzle.

**Only tested,** which is where the proofs stop:
- That the parser reads a file as its author meant it.
- That the codes are just the ways in which the draws can fall. Deals are compared with a plain dealer.
- `prime` and `gcd`, whose answers the proofs take as given.
- That a mistake is reported (6), such as a division by zero, and that a sound puzzle isn't refused.
  Nor is it proved that the program never panics, or that it finishes.
- The search and its tallies, which are compared with a plain search and with the sets themselves.
- All that's printed, including the counts and the answer, and the exit code. On generated puzzles, a
  plain solver confirms each step's counts, that its example is ruled out by that round, and that each
  rival had survived and looks the same.

Tests also compare the proved parts with plain versions, including sweeps that are large enough to be
split, and classic puzzles with their published answers. Scripts run the built program on up to a
billion worlds.
