# Now I Know Your Number

`know` sets and checks puzzles in which people say that they don't know something, until suddenly
they do. You describe the hidden cards or numbers, and what each character sees. It checks your
dialogue or searches thousands for a good one, and prints the solution step by step.

    stet build -o tmp/know

    tmp/know check puzzles/birthday.know        # solve a puzzle, and see if it has one answer
    tmp/know search puzzles/two_numbers.know    # find a dialogue, and print it with its solution
    tmp/know search puzzles/millions.know       # the same, with 4.5 million worlds
    tmp/know draft puzzles/foreheads.know --seed 2 > tmp/new.know    # keep one, to edit or check

A step of a solution looks like this:

    2. Bernard: "Now I know the answer."
       That rules out 2 worlds, and leaves 3.
       For example, it can't be that month = July, day = 14:
         Bernard would see day = 14, and couldn't rule out month = August, day = 14.

`search` and `draft` go on from any dialogue that the file has. They take `--tries` (5000 by
default), `--rounds` (6), `--depth`, which is how far "know" may nest (2), and `--seed` (1).

The exit code is 0 if there's exactly one answer, 1 if there isn't or a search finds nothing to add,
2 for a mistake in the input, and 3 if output was lost.

## Writing a puzzle

    title Sum and Product
    story Sam is told the sum of two numbers, and Pat their product.

    choose x, y from 2..99
    given x < y and x + y <= 100   # Everyone knows this.
    Sam sees x + y
    Pat sees x * y
    ask x, y

    Pat: I don't know the answer
    meanwhile Sam: I know that Pat doesn't know the answer
    Pat: now I know the answer
    Sam: now I know the answer too

| Line | Meaning |
|-|-|
| `choose a, b from 1..9` | Each takes any of the values. |
| `deal a, b from red, red, white` | Each takes a card out of the deck. |
| `pick month, day from May 15, June 17` | Together they take one of the rows. |
| `given a < b` | Only the worlds that meet this are possible. |
| `Ann sees a + b, a > b` | Introduces a character, who may also see `nothing`. |
| `Ann wonders b`, `Ann wonders whether a > b` | What a search has her talk about. By default, it's the answer. |
| `ask a, b` | What the reader has to find, which is called `the answer`. |
| `Ann: …` | A new round, in which she says something that she knows. |
| `narrator: …` | A new round, in which everyone is told something true. |
| `meanwhile Bob: …` | Said at the same time as the statement above. |

Define a name before you use it. A line that ends with a comma goes on to the next.

- **Numbers** have `+ - * / %`, `abs`, `min`, `max`, `gcd`, and `count`, as in `count(a = 1, b > 2)`.
- **Conditions** have `= != < <= > >=`, which chain, `prime(x)`, `not`, `and` and `or`.
- **Words,** such as `red`, have only `=` and `!=`. In a deck like `2..10, J, Q`, every card is a word.
- **Knowledge** is `I know …`, `I don't know …`, `Bob knows …` or `Bob doesn't know …`, followed by
  values (`a, b`), by `that` and a statement, or by `whether` and a statement. Those two reach to the
  end of the line, a closing parenthesis or `but`, which is a looser `and`. The words `now`, `still`,
  `too` and `either` are decoration.

## How it works

Each way that the values can fall has a mixed-radix code (src/space.stet). Those that meet the givens
are numbered (src/worlds.stet), and the survivors are a bit vector (src/world_set.stet). Each
character's view labels the worlds by group, and one "knows" is two passes over the survivors
(src/groups.stet). src/judge.stet nests those sweeps, and src/search.stet is a beam search, which can
miss a dialogue that exists.

On four cores, with three characters, 4.5 million worlds take 0.2 seconds to check and 3.5 to search.
Checking 200 million takes 9 seconds. Allow about 50 bytes of memory for each world, and more with
more characters. There can be up to 4,294,967,294 codes before the givens are applied.

## What's proved, and what isn't

**Proved,** for calls that return:
- A sweep says that a character knows a fact, or a value, in exactly those surviving worlds where it
  holds, or is the same, for every survivor in their group. Sorting the worlds into groups,
  evaluating formulas and nesting the sweeps are only tested.
- Judging one statement of a round doesn't change the worlds that the next is judged against. That
  the round then leaves just the worlds that fit all its statements is only tested.
- A round never brings back a world that was ruled out.
- The test for one answer passes just when some world survives, and all that do are in one of the
  answer's groups.

**Checked on every run:** a generated puzzle is read back from its text and solved afresh. If it
didn't have exactly one answer, the program would panic and print no puzzle. Overflow and division by
zero in a formula are reported as mistakes.

**Tested:** random nested and simultaneous dialogues against a plain version, generated puzzles
against a separate reader, deals against a plain dealer, classic puzzles against their published
answers, the parser, the explanations, and the built program on millions of worlds.
