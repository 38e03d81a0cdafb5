# Step Back to See

A drawing party game for four to ten friends. The painters share a secret subject, but each sees
only their own patch of the canvas. The guessers see all of it, but only as a blur.

## Running it
The host builds the server, and starts it with a list of subjects:

    stet build
    tmp/main --listen 127.0.0.1:4000 --subjects subjects.txt

Each player connects with any line-by-line client, in a terminal of at least 80 by 30, and gives a
name:

    nc 127.0.0.1 4000

For friends on other machines, listen on `0.0.0.0:4000`. There are no passwords, so anyone who can
reach the port can join. `--turn-time 90s` changes the length of a turn, which is 60 seconds.

Each line of the list is a subject and then its alternatives, as in `cat, kitten, kitty`. A line
that begins with `#` is a comment.

## Playing
Once four are there, anyone types `start`. Four or five players make two painters, six to eight make
four, and nine or ten make six. The rest guess, and the roles change from round to round.

**Painters** each have a patch of 12 by 12 cells, and see one cell beyond it on every side. They
paint one after another, with three turns of four strokes each.

| Type | To |
|-|-|
| `dark c3` or `light c3` | paint one cell. Columns are a to l, and rows are 1 to 12 |
| `dark a1 l12` | paint a straight line |
| `light box c3 f8` | paint a filled box |
| `pass` | end the turn early |

**Guessers** get 10 points for the round, and start in the street, where 6 by 6 cells look like one.
They're shown the picture after each turn, and have one more turn's time after the last.

| Type | To |
|-|-|
| `guess ice cream` | win the points that are left, and 3 more for being first. A wrong guess costs 1 |
| `closer` | spend 2 points to step to the doorway (4 by 4), the bench (3 by 3) and the rope (2 by 2) |

Each painter earns the average of what the guessers won, rounded up. When nobody is left guessing,
everyone is shown the picture at every distance, from the street to the single cells.

Anyone may type `look`, `who` (for the scores), `help` or `quit`.

## What's proved, and what's only tested
Proved, for the rules of a round:
- Each cell of a distant view is the average darkness of exactly the cells that it covers, rounded
  to the nearest shade with a half going darker, and those blocks cover the whole canvas.
- A stroke is accepted just when it's that painter's turn, and no turn has more than four. It
  changes no cell of anyone else's patch. Passing, guessing, stepping closer, leaving and the clock
  change no cell at all.
- A guess is right just when it's the subject or a listed alternative, after the spelling of both
  is evened out. That evening out, of case, spacing and how an accent is typed, is only tested.
- A painter's view holds just their patch and its border. A guesser's holds just the blur at their
  own distance, which they've paid for and which is never single cells. The subject and the whole
  picture are released for the replay only when nobody is left guessing.
- Nothing changes a guesser's prize once they've won or are out.

Checked at run time: a guesser's points never go below 0.

Only tested: reading commands and the list, which cells a line covers, turning views into text, who
is sent which message (including that only painters hear the subject), the amounts of the prizes,
choosing the painters, the timers, the replay, and players who leave, flood or act at once.

## The code
In src/, canvas.stet and view.stet are the picture and its views, and round.stet has a round's
rules. party.stet runs the evening, in the words of narration.stet and drawing.stet. room.stet and
talk.stet connect it to the players. test/play.py plays a full round against the built server.
