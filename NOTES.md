# Notes

## Open questions
- **Who is the host?** Taken to be whoever runs the server and gives it the list of subjects. The
  host has no special powers in the game, and any player may start a round.
- **What is a light stroke?** Taken to be gray paint on blank paper, and not an eraser.
- **Which points does a guesser spend?** Taken to be points that are dealt for each round, so that
  a newcomer can step closer too. What's left of them is the prize for a right guess.

## Rules that must always hold
1. Each cell of a distant view is the average darkness of exactly the cells that it covers, rounded
   to the nearest shade, with a half going to the darker one.
2. A painter can change only their own patch, only on their turn, and only a few strokes at a time.
3. A guess is right only if it's the subject or one of its listed alternatives.
4. Until the round is over, a painter sees only their patch and the thin border around it, and a
   guesser sees only the blur that they have paid for.
5. The server tells nobody but the painters the subject until the round is over.
6. Nobody spends points that they don't have, or wins twice in a round.
7. A player who goes quiet or leaves can't stall the game.
