# Now I Know Your Number

`know` sets and checks puzzles in which people say that they don't know something, until suddenly
they do. You describe the hidden cards or numbers, and what each character sees. It checks your
dialogue or searches thousands for a good one, and prints the solution step by step.

    stet build -o tmp/know

    tmp/know check puzzles/birthday.know        # solve a puzzle, and see if it has one answer
    tmp/know search puzzles/two_numbers.know    # find a dialogue, and print it with its solution
    tmp/know search puzzles/millions.know       # the same, with 4.5 million worlds
    tmp/know draft puzzles/foreheads.know --seed 2 > tmp/new.know    # keep one, to edit or check

A step of a solution looks like this:

    2. Bernard: "Now I know the answer."
       That rules out 2 worlds, and leaves 3.
       For example, it can't be that month = July, day = 14:
         Bernard would see day = 14, and couldn't rule out month = August, day = 14.

`search` and `draft` go on from any dialogue that the file has. They take `--tries` (5000 by
default), `--rounds` (6), `--depth`, which is how far "know" may nest (2), `--seed` (1) and
[`--goal`](#choosing-the-ending).

All three commands take `--memory`, in megabytes, which is at least 1 and is 4000 by default. A run
that's [estimated](#memory) to need more is refused. The option never changes an answer, or which
dialogue is found.

The exit code is 0 if there's exactly one answer, 1 if there isn't or a search has no puzzle to print,
2 for a mistake in the input or a puzzle that's too large, and 3 if output was lost.

## Choosing the ending

    tmp/know search puzzles/two_numbers.know --goal "x = 3 and y = 4"

Left alone, that search ends at 2 and 8. With `--goal`, `search` and `draft` look for a dialogue that
*reaches* the goal: it leaves some world, and the condition is true in every world that it leaves. It
still has to leave exactly one answer. The characters don't know the goal, and no puzzle, solution or
draft shows it.

Write the condition as in a `given`, with any of the file's names. It has to make sense in every world
that the setup allows, and a mistake in it exits with 2. If it starts with a minus sign, join it to the
option, as in `--goal="-x < -2"`.

| If the file's own dialogue | Then |
|-|-|
| Reaches the goal, with one answer | Nothing is added, and the exit code is 0. `draft` prints the file unchanged, and `search` prints what `check` does. So a draft can be run again with its goal. |
| Leaves no world that meets the condition, or none at all | It says "the goal can't be reached", and exits with 1. |
| Does anything else, such as reaching the goal with several answers, or leaving one answer and only some worlds that meet the goal | The search goes on from there. If it finds nothing, it says so and exits with 1. |

A search can miss a goal that could be reached: on puzzles/foreheads.know, the defaults find 99 of the 123
endings that more tries do. More `--tries`, another `--seed`, or either more or fewer `--rounds` may help.

## Writing a puzzle

    title Sum and Product
    story Sam is told the sum of two numbers, and Pat their product.

    choose x, y from 2..99
    given x < y and x + y <= 100   # Everyone knows this.
    Sam sees x + y
    Pat sees x * y
    ask x, y

    Pat: I don't know the answer
    meanwhile Sam: I know that Pat doesn't know the answer
    Pat: now I know the answer
    Sam: now I know the answer too

| Line | Meaning |
|-|-|
| `choose a, b from 1..9` | Each takes any of the values. |
| `deal a, b from red, red, white` | Each takes a card out of the deck. |
| `deal a[3], b[3], c from 0..6` | The same, but `a` and `b` each take a [hand](#hands) of three cards. |
| `pick month, day from May 15, June 17` | Together they take one of the rows. |
| `given a < b` | Only the worlds that meet this are possible. |
| `Ann sees a + b, a > b` | Introduces a character, who may also see `nothing`. |
| `Ann wonders b`, `Ann wonders whether a > b` | What a search has her talk about. By default, it's the answer. |
| `ask a, b` | What the reader has to find, which is called `the answer`. |
| `Ann: …` | A new round, in which she says something that she knows. |
| `narrator: …` | A new round, in which everyone is told something true. |
| `meanwhile Bob: …` | Said at the same time as the statement above. |

Define a name before you use it. A line that ends with a comma goes on to the next. A line may
have at most 5,000 characters, apart from its spaces and its comment, and lines that go on count as one.
`title`, `story`, `choose`, `deal` and `pick` have no such limit. A search passes over any round in
which a statement would be too long, or nested too deeply.

- **Numbers** have `+ - * / %`, `abs`, `sum`, `product`, `min`, `max`, `gcd`, and `count`, as in
  `count(a = 1, b > 2)`.
- **Conditions** have `= != < <= > >=`, which chain, `prime(x)`, `not`, `and` and `or`.
- **Words,** such as `red`, have only `=` and `!=`. In a deck like `2..10, J, Q`, every card is a word.
- **Knowledge** is `I know …`, `I don't know …`, `Bob knows …` or `Bob doesn't know …`, followed by
  values (`a, b`), by `that` and a statement, or by `whether` and a statement. Those two reach to the
  end of the line, a closing parenthesis or `but`, which is a looser `and`. A `too` or an `either` closes
  the innermost `knows` that's still open. Otherwise those words, `now` and `still` are decoration.

### What would be misread

These are mistakes in a file or a goal, but not in a title, a story or a comment.

- **Values that touch in a row of a `pick`,** as in `2-1`, `May-15` or `10♠`. They need a space between
  them, and `3 -1` is 3 and -1.
- **This punctuation,** alone or within a word or a name, as in `A, 2, …, K` or `A–Z`:
  - the ellipses U+2025, U+2026 and U+22EF
  - the dashes U+2010 to U+2015, and the minus sign U+2212
  - the commas U+060C, U+3001 and U+FF0C, and the semicolon U+FF1B

  That list is the limit. Any other character outside ASCII that can be printed is read as part of a word,
  as in `♠`, `café`, `红` and `O’Neil`, even if it's punctuation.
- **A thousands separator,** which is a number, a comma and a number of exactly three digits, with no space
  or line break between. So `1,000`, `1..1,00,000` and `10,20,50,100` are mistakes, and `1,2,3` and `50, 100`
  are sound. The digits of a name or a word aren't a number. So `min(x1,100)` is sound, and `£1,000` is the
  two cards `£1` and 0. That's a limit of this check, so write `£1000`.

### Hands

In a `deal`, a name with a size from 1 to 20 takes a hand, whose cards have no order. Two deals are one
world if each name gets the same cards, as many times each. This is puzzles/stamps.know:

    deal a[2], b[2], c[2] from red, red, red, red, green, green, green, green
    Ann sees b, c
    Bob sees a, c
    Cy sees a, b
    ask b

    Ann: I don't know a
    Bob: I don't know b
    Cy: I don't know c
    Ann: I still don't know a
    Bob: now I know b

Its answer is printed as `b = {red, green}`, with the cards in the order in which the deck first lists
them. A hand can be seen, known, wondered about and asked for, and used in these ways:

| Formula | Meaning |
|-|-|
| `a has 3`, `a has c + 1` | The hand has that card at least once. It binds as `=` does, but doesn't chain. |
| `copies(a, red)` | How many times it has that card. |
| `sum(a, b, 1)` | The total of all those cards and numbers. `product`, `min` and `max` take any such mix too. |
| `a = b`, `a != {2, 0, 1}` | Compares the cards of two hands of one size, even from different decks. One side may be plain cards in braces. |

Any other use is a mistake, even of a hand of one card. `has`, `copies`, `sum` and `product` can still
be names.

## Limits

DESIGN.md says how the program works, and what makes a large puzzle quick.

There can be up to 4,294,967,294 codes before the givens are applied. With no repeated cards, a deal
takes one for each different deal, so `deal a[4], b[4], c[4] from 1..13` takes 450,450. With repeats,
each name counts for every value that it could take from the whole deck, and those are multiplied.

Finding the worlds can take time for every code, however few worlds there are:
- A given about hands is tried on every deal, so `deal a[5], b[2] from 1..52` with
  `given max(a) - min(a) = 4` takes over a minute to check, as does `deal a[2] from 1..92682` with
  `given sum(a) = 10`.
- A deck with many repeats is slow, so dealing 20 names from 17 villagers, two wolves and a seer takes
  30 s to check and 70 s to draft, though it makes only 3,420 worlds.

## Memory

DESIGN.md gives [the estimate](DESIGN.md#the-memory-estimate) in full.

It's mostly 2 to 8 times what a check really takes, and can be over 60 times for a search. So a puzzle
that's only just refused will probably fit if you raise `--memory`. By default:
- A search at `--depth 3` on 16 muddy children is refused, though it would take only 66 MB.
- Sum and Product up to 65535 goes ahead, but from 1..65535 or 2..65536 it's refused. It fits again if
  the smaller number is chosen from just the lower half of that range.
- Up to 65535, `Pat knows x + y` is refused, since its table would take 17 GB.

It can fall short in these ways:
- It leaves out the program itself and each core's scratch space, which take a few megabytes. And worlds
  are counted in waves, so a run can go about 60 MB over before it's refused.
- It leaves out the file, its formulas and the text that's printed. Those matter for a file of
  megabytes, or one that has a very long `ask` line and says `the answer` thousands of times.
- A formula doubles in size each time that it's nested in the middle of a chain, as in `0 < count(…) < 2`,
  so a file of 288 bytes with 23 such levels takes 4.9 GB, whatever `--memory` says.
- It leaves out the bookkeeping for rows that the givens leave empty, which can reach 150 MB.
- A search on more than four cores judges more dialogues at once, and so takes more.
- It's of memory that's used. A cap on addresses, such as `ulimit -v`, may have to be twice as high.

## What's proved, and what isn't

The rules are numbered as in NOTES.md.

**Proved,** of a puzzle once it has been parsed, whenever the program gets as far as an answer:
- **Knowledge (1).** A character knows a fact exactly when it holds in every surviving world that looks
  the same to them, and a value when it's the same in all of those. Two worlds look the same if all that
  the character sees is equal in both. That's so however deeply a statement is nested, with or without
  rows, and on any number of cores.
- **Rounds (2).** A round leaves exactly the survivors in which all of its statements could be made.
  Each is judged against the same earlier worlds, so their order makes no difference. No world is left
  in which one of them was false.
- **One answer (3).** A puzzle is judged to have one answer exactly when its dialogue leaves some world,
  and all that it leaves agree on what's asked. The `Answer:` line that you read is worked out separately,
  and is only tested.
- **Worlds (4).** Every world that the setup allows is counted once, and no other is. It's proved that
  none is counted twice, and that the givens keep exactly those that meet them. Listing the ways that
  the cards can fall, before any givens, is only tested.
- **No return (5).** A world that has been ruled out never comes back.
- **Hands (8).** The order of a hand's cards never matters: each hand that a deck can make is just one
  value, so no two worlds differ only in that order. A hand's `sum`, `product`, `min`, `max` and `copies`
  are worked out rightly from its cards, and so is whether two hands have the same cards.
- **Goals (9).** The surviving worlds are judged to reach a goal exactly when there's at least one, and
  all of them meet it. The goal is judged out of reach exactly when none of them does. What `search` and
  `draft` then do with the file's [own dialogue](#choosing-the-ending) is only tested.
- **Table sizes.** Without rows, the table for what a character sees has at most 8 entries for each world
  that meets the givens. The times and the memory in DESIGN.md are only measured.

**Checked on every run:** a generated puzzle is read back from its text and solved afresh. It's proved
that one is only returned if that text's dialogue leaves exactly one answer (3), and reaches any goal (9).
If the search proposed any other, the program would panic and print no puzzle. It's read back under the
same limits on memory and on lines as `check` has (3).

**Only tested,** which is where the proofs stop:
- That a file or a goal is read as its author meant it. That includes what `has` and cards in braces
  stand for, and refusing any other use of a hand than those above, such as `a < b`. It also includes
  refusing [what would be misread](#what-would-be-misread) (6), which is tried on every short row and
  list from a few pieces, and with each mark of punctuation at every position of a file.
- That `choose`, `deal` and `pick` give just the ways that the cards can fall, in the decks' order, so
  that no deal is missing and no card is dealt twice. Deals are compared with a plain dealer, and so are
  whole dialogues about hands, both checked and generated (src/dealer.tests).
- `prime` and `gcd`, whose answers the proofs take as given.
- That a mistake is reported (6), such as a division by zero, and that a sound puzzle isn't refused.
  Nor is it proved that the program never panics, or that it finishes.
- That a run keeps within `--memory` or is refused, and that the option changes nothing else (7).
  Tests hold checks and searches of each costly kind to a hard limit, which rises until they go ahead.
- The search and its tallies, which are compared with a plain search and with the sets themselves.
  That includes finding a dialogue for a goal, keeping the goal secret (9), and passing over just the
  statements that would be too long or too deep.
- All that's printed, including the counts and the answer, and the exit code. On generated puzzles, a
  plain solver confirms each step's counts, that its example is ruled out by that round, and that each
  rival had survived and looks the same.

Tests also compare the proved parts with plain versions, including sweeps that are large enough to be
split, and classic puzzles with their published answers. Scripts run the built program on up to a
billion worlds.
