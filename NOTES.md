# Notes

There are no open questions about the spec.

## Rules that must always hold
1. A character knows a fact exactly when it holds in every surviving world that looks the same to
   them, however deeply the statement is nested.
2. Statements made at the same time are judged against the same earlier worlds, so their order on
   the page makes no difference.
3. Every generated puzzle can be read back by `check`, with the same `--memory`, and leaves the reader
   exactly one answer.
4. Every world that the author's setup allows is counted once, and no other is.
5. A world that has been ruled out never comes back.
6. A mistake in a puzzle is reported, with its line if it has one, and never turns into a wrong answer.
   That includes values that touch, listed punctuation and thousands separators, as README.md defines them.
7. A run keeps within `--memory`, apart from the shortfalls in README.md, or else it's refused with a
   plain message, exit code 2 and no part of a solution. The option changes nothing else: any two values
   that let a run go ahead give the same output, and raising it never causes a refusal.
8. The order of a hand's cards never matters. It makes no other world, and nobody can see it, know it or
   be asked for it.
9. A puzzle that's printed for a goal reaches it when it's solved afresh from its text. The characters
   don't know the goal, and no puzzle, solution or draft shows it.

## Other rules

### Reading a file
- The setup comes before the dialogue, and can't depend on what anyone knows, apart from `wonders`.
- A `#` starts a comment even within a card, so an author writes `F♯`.
- A comma that's followed by a minus sign is never a thousands separator, so `1,-100` is sound.
- Any kind of space is a plain space. Two names that differ only in invisible characters, or in how an
  accent is encoded, are a mistake. So is a right-to-left mark, even in a story.
- The limit on a line's length counts Unicode code points.
- An expression nested more than 128 deep, counting its outermost level, is a mistake.

### Cards and formulas
- Swapping two equal cards doesn't make another world, and an option that `choose` or `pick` repeats
  counts once. Leading zeros don't matter, so `01` is 1.
- A draw with too many worlds to number is reported as that, whether or not its deck would fit in memory.
- Cards in braces needn't be a hand that the deck can make, and then the two just aren't equal. But a
  word has to be one that some deck above has, and a name such as `c` isn't a plain card.
- Comparisons of hands chain, as in `a = b != {1, 2}`. Each link needs a hand that isn't in braces.
- Arithmetic is in 64 bits. `/` rounds down, and `%` has the sign of the divisor.
- A hand's own sum or product is exact, so it only overflows if the result does, whatever the order of
  the deck. The arguments of `sum` and `product` are then combined from the left, as by `+` and `*`.
- A formula only has to make sense where it's needed. Earlier givens, earlier rounds and the left side
  of an `and` or `or` can protect it. But what follows `that` or `whether` is evaluated in every
  surviving world, and values that are seen, known or asked for in every possible one.

### Dialogues
- Characters say only what they know, and the others learn that they knew it.
- A step of a solution lists its surviving worlds if there are at most 12.
- A checked dialogue may have a round that rules nothing out. In a generated one, each added round is
  needed: without it, the reader wouldn't reach the answer, or the dialogue wouldn't reach its goal.
- A search prefers long and varied dialogues that end with a discovery. It writes "now" and "still"
  only after that speaker has said that they don't know, and only if the line has room for them.
- A goal is read as the line `given CONDITION` would be, with the same comments, spaces and limits. A
  second `--goal` replaces the first.
- The same file and options always give the same puzzle, or the same refusal, on any machine.
