# Notes

## Open questions
- When a character states a plain fact, such as "x > 5", do the others also learn that the
  character *knew* it? The spec doesn't say. Here they do: characters say only what they know. A
  fact that's merely true is given to the narrator.
- Is "one answer" one world? Here it's one value of whatever the puzzle asks for, so several worlds
  may survive if they agree on that.

## Rules that must always hold
1. A character knows a fact exactly when it holds in every surviving world that looks the same to
   them, however deeply the statement is nested.
2. Statements made at the same time are judged against the same earlier worlds, so their order on
   the page makes no difference.
3. Every generated puzzle leaves the reader exactly one answer.
4. Every world that the author's setup allows is counted once, and no other is.
5. A world that has been ruled out never comes back.
6. A mistake in a puzzle is reported with its line, and never turns into a wrong answer.
