# Now I Know Your Number

`know` helps you to write logic puzzles in which people say that they don't know something, until
suddenly they do. You describe some hidden numbers or cards, and what each character sees. The program
then checks a dialogue that you wrote, or searches for a good one, and prints the solution step by step.

It works by listing every way that the hidden values could fall. Each of those is called a *world*, and
each statement rules out the worlds in which it couldn't have been made. A character knows a fact if it's
true in every remaining world that looks the same to them. That reasoning is proved, though reading your
file and printing the solution are [only tested](#whats-proved-and-whats-only-tested).

## Your first puzzle

Build the program from this folder, with `stet build -o tmp/know`.

### Write it

A puzzle is a text file, like this one:

```console
$ cat puzzles/neighbors.know
title Neighbors
story Ann and Bob are each told a number in secret, and the two differ by one.

choose a from 1..4
choose b from 1..5
given abs(a - b) = 1
Ann sees a
Bob sees b
ask a, b

Ann: I don't know b
meanwhile Bob: I don't know a
Bob: now I know a
```

The `choose` lines name the hidden numbers, and `given` is a fact that everyone knows about them. Each
`sees` line introduces a character, and `ask` says what the reader has to find. The dialogue comes last.
Ann and Bob first speak at the same time, and then Bob speaks again.

### Check it

`check` prints the puzzle as a reader would get it, and then solves it.

```console
$ tmp/know check puzzles/neighbors.know
Neighbors
=========
Ann and Bob are each told a number in secret, and the two differ by one.

a is one of 1..4.
b is one of 1..5.
It's given that abs(a - b) = 1.
Ann sees a.
Bob sees b.
All of this is common knowledge, and everyone is truthful and reasons perfectly.

1. At the same time:
     Ann: "I don't know b."
     Bob: "I don't know a."
2. Bob: "Now I know a."

Find a and b.

Solution
--------
The setup allows 7 worlds.

1. At the same time:
     Ann: "I don't know b."
     Bob: "I don't know a."
   That rules out 4 worlds, and leaves 3.
   For example, it can't be that a = 1, b = 2:
     Ann would see a = 1, which fits only that world, and would know that b = 2.
   Still possible:
     a  b
     2  3
     3  2
     4  3

2. Bob: "Now I know a."
   That rules out 2 worlds, and leaves 1.
   For example, it can't be that a = 2, b = 3:
     Bob would see b = 3, and couldn't rule out a = 4, b = 3.
   Still possible:
     a  b
     3  2

Answer: a = 3, b = 2.
```

This puzzle is sound, because it has exactly one answer. If a dialogue leaves several answers or none,
`check` says so in place of the answer.

### Search for a dialogue

You can also leave the dialogue out, as puzzles/neighbors_setup.know does. `draft` then searches for one
that leaves exactly one answer, and prints your file with it added.

```console
$ tmp/know draft puzzles/neighbors_setup.know
Tried 224 dialogues, of which 10 left one answer.
title Neighbors
story Ann and Bob are each told a number in secret, and the two differ by one.

choose a from 1..4
choose b from 1..5
given abs(a - b) = 1
Ann sees a
Bob sees b
ask a, b

Bob: I know that Ann doesn't know the answer
Ann: I know the answer
```

The first line goes to standard error, so you can save the rest with `> tmp/new.know`, and edit it or
check it. `search` finds the same dialogue as `draft`, but prints the puzzle and its solution, as `check`
would. The folder puzzles/ has more to try, including Cheryl's Birthday and Sum and Product.

## The language

| Line | Meaning |
|-|-|
| `title …`, `story …` | The text is printed above the puzzle. |
| `choose a, b from 1..9` | Each takes any of the values. |
| `deal a, b from red, red, white` | Each takes a card out of the deck. |
| `deal a[3], b[3], c from 0..6` | Here `a` and `b` each take a [hand](#hands) of three cards. |
| `pick month, day from May 15, June 17` | Together they take one of the rows. |
| `given a < b` | Only the worlds that meet this are possible. |
| `Ann sees a + b, a > b` | This introduces a character, who may also see `nothing`. |
| `Ann wonders b`, `Ann wonders whether a > b` | This is what a search has her talk about. By default, it's the answer. |
| `ask a, b` | This is what the reader has to find, which is called `the answer`. |
| `Ann: …` | In a new round, she says something that she knows. |
| `narrator: …` | In a new round, everyone is told something true. |
| `meanwhile Bob: …` | This is said at the same time as the statement above. |

Define a name before you use it. A `#` starts a comment, and a line that ends with a comma goes on to the
next. A line may have at most 5,000 characters, apart from its spaces and its comment, and lines that go on
count as one. `title`, `story`, `choose`, `deal` and `pick` have no such limit. A search passes over any
round in which a statement would be too long, or nested too deeply.

- **Numbers** have `+ - * / %`, `abs`, `sum`, `product`, `min`, `max`, `gcd`, and `count`, as in
  `count(a = 1, b > 2)`.
- **Conditions** have `= != < <= > >=`, which chain, `prime(x)`, `not`, `and` and `or`.
- **Words,** such as `red`, have only `=` and `!=`. In a deck like `2..10, J, Q`, every card is a word.
- **Knowledge** is `I know …`, `I don't know …`, `Bob knows …` or `Bob doesn't know …`, followed by
  values (`a, b`), by `that` and a statement, or by `whether` and a statement. Those two reach to the
  end of the line, a closing parenthesis or `but`, which is a looser `and`. A `too` or an `either` closes
  the innermost `knows` that's still open. Otherwise those words, `now` and `still` are decoration.

### What would be misread

These are mistakes in a file or a goal, but not in a title, a story or a comment.

- **Values that touch in a row of a `pick`,** as in `2-1`, `May-15` or `10♠`. They need a space between
  them, and `3 -1` is 3 and -1.
- **This punctuation,** alone or within a word or a name, as in `A, 2, …, K` or `A–Z`:
  - the ellipses U+2025, U+2026 and U+22EF
  - the dashes U+2010 to U+2015, and the minus sign U+2212
  - the commas U+060C, U+3001 and U+FF0C, and the semicolon U+FF1B

  That list is the limit. Any other character outside ASCII that can be printed is read as part of a word,
  as in `♠`, `café`, `红` and `O’Neil`, even if it's punctuation.
- **A thousands separator,** which is a number, a comma and a number of exactly three digits, with no space
  or line break between. So `1,000`, `1..1,00,000` and `10,20,50,100` are mistakes, and `1,2,3` and `50, 100`
  are sound. The digits of a name or a word aren't a number. So `min(x1,100)` is sound, and `£1,000` is the
  two cards `£1` and 0. That's a limit of this check, so write `£1000`.

### Hands

In a `deal`, a name with a size from 1 to 20 takes a hand, whose cards have no order. Two deals are one
world if each name gets the same cards, as many times each. For example, puzzles/stamps.know deals two
stamps each to three people, with this line:

    deal a[2], b[2], c[2] from red, red, red, red, green, green, green, green

Its answer is printed as `b = {red, green}`, with the cards in the order in which the deck first lists
them. A hand can be seen, known, wondered about and asked for, and used in these ways:

| Formula | Meaning |
|-|-|
| `a has 3`, `a has c + 1` | The hand has that card at least once. It binds as `=` does, but doesn't chain. |
| `copies(a, red)` | How many times it has that card. |
| `sum(a, b, 1)` | The total of all those cards and numbers. `product`, `min` and `max` take any such mix too. |
| `a = b`, `a != {2, 0, 1}` | Compares the cards of two hands of one size, even from different decks. One side may be plain cards in braces. |

Any other use is a mistake, even of a hand of one card. `has`, `copies`, `sum` and `product` can still
be names.

## Options and exit codes

Each command takes a file, or `-` for standard input. `search` and `draft` go on from any dialogue that
the file has, and take all of these options. `check` takes only `--memory`.

| Option | Default | Meaning |
|-|-|-|
| `--tries` | 5000 | It tries at most this many dialogues, so it can miss one that exists. |
| `--rounds` | 6 | It adds at most this many rounds. |
| `--depth` | 2 | It nests "know" at most this deep, from 1 to 3. |
| `--seed` | 1 | Another seed explores other dialogues. |
| `--goal` | | The dialogue has to [end where this condition is true](#choosing-the-ending). |
| `--memory` | 4000 | It refuses a run that [may need more](#memory) megabytes than this, which is at least 1. |

The exit code is 0 if there's exactly one answer, 1 if there isn't or a search has no puzzle to print,
2 for a mistake in the input or a puzzle that's too large, and 3 if output was lost.

### Choosing the ending

    tmp/know search puzzles/two_numbers.know --goal "x = 3 and y = 4"

Left alone, that search ends at 2 and 8. With `--goal`, `search` and `draft` look for a dialogue that
*reaches* the goal: it leaves some world, and the condition is true in every world that it leaves. It
still has to leave exactly one answer. The characters don't know the goal, and no puzzle, solution or
draft shows it.

Write the condition as in a `given`, with any of the file's names. It has to make sense in every world
that the setup allows, and a mistake in it exits with 2. If it starts with a minus sign, join it to the
option, as in `--goal="-x < -2"`.

| If the file's own dialogue | Then |
|-|-|
| Reaches the goal, with one answer | Nothing is added, and the exit code is 0. `draft` prints the file unchanged, and `search` prints what `check` does. So a draft can be run again with its goal. |
| Leaves no world that meets the condition, or none at all | It says "the goal can't be reached", and exits with 1. |
| Does anything else, such as reaching the goal with several answers, or leaving one answer and only some worlds that meet the goal | The search goes on from there. If it finds nothing, it says so and exits with 1. |

A search can miss a goal that could be reached: on puzzles/foreheads.know, the defaults find 99 of the 123
endings that more tries do. More `--tries`, another `--seed`, or either more or fewer `--rounds` may help.

## Limits

An ordinary puzzle is far inside these. Millions of worlds usually take a second or less, and
[DESIGN.md](DESIGN.md#rows) says what makes a large puzzle quick.

### Size and time

Before the givens are applied, the program numbers the ways that the values can fall, and there can be
up to 4,294,967,294 of those. With no repeated cards, each different deal counts once, so
`deal a[4], b[4], c[4] from 1..13` counts as 450,450. With repeats, each name counts for every value that
it could take from the whole deck, and those are multiplied. So ten single cards from `1, 1..10` are too
many, though they make only 20 million worlds.

Finding the worlds can take time for each of those ways, however few of them meet the givens:
- A given about hands is tried on every deal, so `deal a[5], b[2] from 1..52` with
  `given max(a) - min(a) = 4` takes over a minute to check, as does `deal a[2] from 1..92682` with
  `given sum(a) = 10`.
- A deck with many repeats is slow, so dealing 20 names from 17 villagers, two wolves and a seer takes
  30 s to check and 70 s to draft, though it makes only 3,420 worlds.

### Memory

A run is refused if it's estimated to need more than `--memory`, where a megabyte is a million bytes.
It may do some work first. The option never changes an answer, or which dialogue is found.

[The estimate](DESIGN.md#the-memory-estimate) is mostly 2 to 8 times what a check really takes, and can be
over 60 times for a search. So a puzzle that's only just refused will probably fit if you raise
`--memory`. By default:
- A search at `--depth 3` on 16 muddy children is refused, though it would take only 66 MB.
- Sum and Product up to 65535 goes ahead, but from 1..65535 or 2..65536 it's refused. It fits again if
  the smaller number is chosen from just the lower half of that range.
- Up to 65535, `Pat knows x + y` is refused, since judging it would take 17 GB.

The estimate can fall short in these ways:
- It leaves out the program itself and each core's scratch space, which take a few megabytes. And worlds
  are counted many at a time, so a run can go about 60 MB over before it's refused.
- It leaves out the file, its formulas and the text that's printed. Those matter for a file of
  megabytes, or one that has a very long `ask` line and says `the answer` thousands of times.
- A formula doubles in size each time that it's nested in the middle of a chain, as in `0 < count(…) < 2`,
  so a file of 288 bytes with 23 such levels takes 4.9 GB, whatever `--memory` says.
- It leaves out the bookkeeping for [rows](DESIGN.md#rows) of worlds that the givens rule out entirely,
  which can reach 150 MB.
- A search on more than four cores judges more dialogues at once, and so takes more.
- It counts memory that's used. A cap on addresses, such as `ulimit -v`, may have to be twice as high.

## What's proved, and what's only tested

The numbers in parentheses are those of the rules in NOTES.md.

**These are proved** for every puzzle, once its file has been read, whenever the program gets as far as
an answer:
- **Knowledge (1).** A character knows a fact exactly when it holds in every surviving world that looks
  the same to them, and a value when it's the same in all of those. Two worlds look the same if all that
  the character sees is equal in both. That's so however deeply a statement is nested, however large the
  puzzle is, and on any number of cores.
- **Rounds (2).** A round leaves exactly the survivors in which all of its statements could be made.
  Each is judged against the same earlier worlds, so their order makes no difference. No world is left
  in which one of them was false.
- **One answer (3).** A puzzle is judged to have one answer exactly when its dialogue leaves some world,
  and all that it leaves agree on what's asked. The `Answer:` line that you read is worked out separately,
  and is only tested.
- **Worlds (4).** No world is counted twice, and the givens keep exactly those that meet them. Listing
  the ways that the cards can fall, before any givens, is only tested.
- **No return (5).** A world that has been ruled out never comes back.
- **Hands (8).** The order of a hand's cards never matters: each hand that a deck can make is just one
  value, so no two worlds differ only in that order. A hand's `sum`, `product`, `min`, `max` and `copies`
  are worked out rightly from its cards, and so is whether two hands have the same cards.
- **Goals (9).** The surviving worlds are judged to reach a goal exactly when there's at least one, and
  all of them meet it. The goal is judged out of reach exactly when none of them does. What `search` and
  `draft` then do with the file's [own dialogue](#choosing-the-ending) is only tested.
- **Table sizes.** In a puzzle without [rows](DESIGN.md#rows), the table for what a character sees has
  at most 8 entries for each world that meets the givens.

**A generated puzzle is checked on every run.** It's read back from its text, under the same limits as
`check` has, and solved afresh. It's proved that the puzzle is only returned if that text's dialogue leaves
exactly one answer (3), and reaches any goal (9). If the search proposed any other, the program would
panic and print no puzzle.

**These are only tested:**
- A file or a goal is read as its author meant it. That includes what `has` and cards in braces stand
  for, and refusing any other use of a hand, such as `a < b`. It also includes refusing
  [what would be misread](#what-would-be-misread) (6).
- `choose`, `deal` and `pick` give just the ways that the cards can fall, in the decks' order, so no deal
  is missing and no card is dealt twice.
- `prime` and `gcd` are right. The proofs take their answers as given.
- A mistake, such as a division by zero, is reported (6), and a sound puzzle isn't refused. The program
  finishes, and doesn't panic.
- A run keeps within `--memory` or is refused, and the option changes nothing else (7). The times and
  sizes on this page and in DESIGN.md are only measured.
- The search finds the same dialogue as a slow, plain search, with a goal or without. It keeps the goal
  secret (9), and passes over just the statements that would be too long or too deep.
- All that's printed is right, including the counts, the examples and the answer, and so is the exit code.

The tests compare the program with a slow, plain solver and dealer on generated puzzles, and with the
published answers of classic ones. They also run the first puzzle above just as it's shown, and scripts
run the built program on up to a billion worlds.
