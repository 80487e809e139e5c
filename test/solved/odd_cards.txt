n is one of 01, 1,-100.
note is one of F, G.
All of this is common knowledge, and everyone is truthful and reasons perfectly.

Find n and note.

Solution
--------
The setup allows 4 worlds.

The reader can't tell, since 4 answers are left.
  n     note
  1     F
  1     G
  -100  F
  -100  G
