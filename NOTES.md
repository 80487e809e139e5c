# Notes

## Open questions
- Should `£1,000` in a deck be a mistake? `£1` is a word, whose digits aren't a number, so the rule for
  thousands separators lets it through as the two cards `£1` and 0.

## Rules that must always hold
1. A character knows a fact exactly when it holds in every surviving world that looks the same to
   them, however deeply the statement is nested.
2. Statements made at the same time are judged against the same earlier worlds, so their order on
   the page makes no difference.
3. Every generated puzzle leaves the reader exactly one answer.
4. Every world that the author's setup allows is counted once, and no other is.
5. A world that has been ruled out never comes back.
6. A mistake in a puzzle is reported, with its line if it has one, and never turns into a wrong answer.
7. A run keeps within `--memory`, apart from the shortfalls in README.md, or is refused. A puzzle that's
   too large gets a plain message and exit 2, and no part of a solution.
8. Any two values of `--memory` that let a run go ahead give the same output, and raising it never
   causes a refusal.
9. Every puzzle that `draft` prints can be read back by `check`, with the same `--memory`, and has
   exactly one answer.
10. The order of a hand's cards never matters. Each different deal is exactly one world, and nobody can
    see, know or be asked for that order. Rules 1, 3 and 9 hold for hands as for any other value.
11. A puzzle that's printed for a goal reaches it when it's solved afresh from its text: its dialogue
    leaves some world, and the condition is true in every world that it leaves.
12. The characters don't know the goal, and no puzzle, solution or draft shows it.
13. A deck or a row that has values which touch, listed punctuation or a thousands separator is refused,
    and never solved as another puzzle. README.md defines all three.

## Other rules
- Characters say only what they know, and the others learn that they knew it. A fact that's merely
  true is given to the narrator.
- One answer is one value of what's asked, however many worlds survive.
- A comma that's followed by a minus sign is never a thousands separator, so `1,-100` is sound.
- `too` and `either` close a `knows`, so in `Ann knows that x = 1 too and y = 1`, she needn't know y.
- In a deal from a deck with repeated cards, each name counts toward the limit on worlds to number for
  every value that it could take from the whole deck. So ten single cards from `1, 1..10` are too many
  to number, though they make only 20 million worlds.
- A hand of one card is still a hand, so `a = 3` and `a + 1` are mistakes for `a[1]`.
- Cards in braces needn't be a hand that the deck can make, and then the two just aren't equal. But a
  word has to be one that some deck above has, and a name such as `c` isn't a plain card.
- Comparisons of hands chain, as in `a = b != {1, 2}`. Each link needs a hand that isn't in braces.
- Swapping two equal cards doesn't make another world, and an option that `choose` or `pick` repeats
  counts once.
- A `#` starts a comment even within a card, so an author writes `F♯`.
- Leading zeros don't matter, so `01` is 1.
- A right-to-left mark is refused, even in a story.
- Any kind of space is a plain space. Two names that differ only in invisible characters, or in how an
  accent is encoded, are a mistake.
- The setup comes before the dialogue, and can't depend on what anyone knows, apart from `wonders`.
- Arithmetic is in 64 bits. `/` rounds down, and `%` has the sign of the divisor.
- A hand's own sum or product is exact, so it only overflows if the result does, whatever the order of
  the deck. The arguments of `sum` and `product` are then combined from the left, as by `+` and `*`.
- A formula only has to make sense where it's needed. Earlier givens, earlier rounds and the left side
  of an `and` or `or` can protect it. But what follows `that` or `whether` is evaluated in every
  surviving world, and values that are seen, known or asked for in every possible one.
- An expression nested more than 128 deep, counting its outermost level, is a mistake.
- A checked dialogue may have a round that rules nothing out. In a generated one, the reader can't
  reach the answer if any one of the added rounds is dropped. With a goal, a round also stays if the goal
  wouldn't be reached without it.
- A dialogue that reaches a goal with several answers is never printed as a generated puzzle.
- A second `--goal` replaces the first.
- A goal may be about more than what's asked. So a search goes on from a dialogue that has one answer,
  even the file's own, if only some of its worlds meet the goal.
- A goal is read as the line `given CONDITION` would be, with the same comments, spaces and limits. Every
  given protects it from a division by zero or an overflow, but no round does.
- With a goal, a file whose dialogue can't happen at all gets "the goal can't be reached" too.
- A search prefers long and varied dialogues that end with a discovery. It writes "now" and "still"
  only after that speaker has said that they don't know, and only if the line has room for them.
- A line that has more than 5,000 characters is a mistake, unless it's prose or a draw. A character is
  a Unicode code point.
- A search passes over a round if any one of its lines would be too long, or nested too deeply.
- The same file and options always give the same puzzle, or the same refusal, on any machine.
- A run that's estimated to need more than `--memory` is refused, even if it would really have fit. A
  search never narrows its beam to fit.
- A draw with too many worlds to number is reported as that, whether or not its deck would fit.
- A step lists its surviving worlds if there are at most 12.
