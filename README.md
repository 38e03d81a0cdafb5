# Step Back to See

A drawing party game for four to ten friends. The painters share a secret subject, but each sees
only their own patch of the canvas. The guessers see all of it, but only as a blur.

## Running it
The host builds the server, and starts it with a list of subjects:

    stet build
    tmp/main --listen 127.0.0.1:4000 --subjects subjects.txt

Each player connects with any line-by-line client, in a terminal of at least 80 by 40, and gives a
name:

    nc 127.0.0.1 4000

For friends on other machines, listen on `0.0.0.0:4000`. There are no passwords, so anyone who can
reach the port can join. `--turn-time 90s` changes the length of a turn, which is 60 seconds.
`--plan-time 90s` does the same for planning. It must be at least a second, or `0s` for none.

Each line of the list is a subject and then its alternatives, as in `cat, kitten, kitty`. A line
that begins with `#` is a comment.

Only a plain comma separates names, and no name can hold one. So the server gives the line's number
and what it found, and doesn't start, if a subject's line has any of these:
- `;` or `"`
- the commas `，` (U+FF0C), `、` (U+3001) or `،` (U+060C)
- a tab inside a name
- a `#` after a space or tab, as in `cat # easy`. `C#` is fine
- a comma directly between two digits, as in `1,000 cranes`. `1000 cranes` and `7, 7up` are fine

A comment may hold them all.

A guess may be in either case, by Unicode's rules. So ß counts as ss: `fussball` wins for `Fußball`,
and so does `Masse` for `Maße`. List any other spelling as an alternative, such as Turkish capitals
in `Işık, IŞIK`. Curly and straight apostrophes count as the same, but other punctuation matters.

## Playing
Once four are there, anyone types `start`. Four or five players make two painters, six to eight make
four, and nine or ten make six. The rest guess, and those who have painted least paint next.

**Painters** each have a patch of 12 by 12 cells, and see one cell beyond it on every side. They
first have a minute to plan who draws what. Then they paint one after another, with three turns of
four strokes each.

| Type | To |
|-|-|
| `say roof meets at row 2` | talk to the other painters, at any time in the round |
| `recap` | see the last ten lines said to the painters |
| `ready` | finish planning. It ends early once every painter is ready |
| `dark c3` or `light c3` | paint one cell. Columns are a to l, and rows are 1 to 12 |
| `dark a1 l12` | paint a straight line |
| `light box c3 f8` | paint a filled box |
| `undo` | take back this turn's last stroke, to lay again. Repeat it to take back the one before |
| `pass` | end the turn early |

A turn's strokes can't be undone once it's over, and the fourth stroke ends it at once.

**Guessers** get 10 points for the round, and start in the street, where 6 by 6 cells look like one.
They're shown the picture after each turn, and have one more turn's time after the last.

| Type | To |
|-|-|
| `guess ice cream` | win the points that are left, and 3 more for being first. A wrong guess costs 1 |
| `closer` | spend 2 points to step to the doorway (4 by 4), the bench (3 by 3) and the rope (2 by 2) |

Each painter earns the average of what the guessers won, rounded up. When nobody is left guessing,
everyone is shown the picture at every distance, from the street to the single cells.

Anyone may type `look`, `who` (for the scores), `help` or `quit`. The last two also work at the
name prompt.

Anyone may `say` something, up to five times in five seconds. Until the round is over, only painters
hear a painter, and only painters and winners hear a guesser who has got it. Everyone hears the rest.
Between rounds, anyone may `recap` to see what the plan was.

Rejoining doesn't get round that limit, since what everyone heard from those who have just left
counts against a newcomer. At most twenty seats are taken in five seconds.

Someone who types nothing for a whole round, and lets their time run out in it, is marked as away.
They keep their seat and their score, but sit out until they press Enter.

## What's proved, and what's only tested
The proofs cover the game's rules, and which players it writes to. They stop short of the
connections. A player whose link is dead for a minute, or who falls 64 KB behind in reading, is
disconnected, and loses their seat and score. That this happens in time is only tested, and so is
that other people's talking, joining and leaving can't do it to someone who reads at 125 KB/s.

Proved:
- **The blur.** Each cell of a distant view is the average darkness of exactly the cells that it
  covers, rounded to the nearest shade with a half going darker, and those blocks cover the whole
  canvas. The blocks' sizes, and turning a view into text, are only tested.
- **A new round** has a blank canvas and three turns for each painter, and each guesser is in the
  street with 10 points. Everyone who's there and isn't away gets exactly one role, and nobody else
  gets any. Who gets which is only tested.
- **Planning.** A round begins with it unless its time is 0s, and the canvas is blank for as long as
  it lasts. Nothing moves its deadline, and it never starts again. Unless the round ends first, it
  ends just when every painter is ready or has left, or its time is up, which counts against nobody.
- **Talk.** Until a round ends, a painter's line is written only to its painters, and a winner's
  only to its painters and winners. Such a line doesn't count toward anyone else's limit on talk,
  even if they join later, and has no bearing on whether a newcomer is seated. During a round, only
  a painter's `recap` shows whether there's a plan at all. Talking and recapping change no cell,
  turn, deadline, point or score. Only tested: that the others can't tell over a whole round that
  there was private talk, the limits of five lines and twenty seats, which open lines count against
  a newcomer, and which lines a recap has.
- **Being away.** Someone becomes away only as a round ends, and never if the game has had a line
  from them since it began. They still get that round's prize. Coming back leaves the round, its
  deadline and every score as they were. Which silent players become away, that every line reaches
  the game, and how often someone counts as having painted once they're back are only tested.
- **Painting.** A stroke is accepted just when it's that painter's turn, and it changes no cell of
  anyone else's patch. A turn has at most four strokes, not counting undone ones. Only a stroke or
  an undo changes any cell. Which of the painter's own cells a stroke covers is only tested.
- **Undoing.** An undo is accepted just when it's that painter's turn, and a stroke of that turn is
  still there. It gives the last stroke back, and leaves the picture exactly as it was before that
  stroke. It changes no turn, deadline, point or score, and nobody else is told.
- **Guessing.** A guess is right just when it's the subject or a listed alternative, apart from case,
  spacing, curly apostrophes and how an accent was typed. That relies on Stet's Unicode library. If
  the guess, the subject and its alternatives are all single ASCII words, only case is ignored. That
  different phrases and accented words stay different is only tested.
- **Points.** A step is accepted just when the guesser is still guessing, has more than 2 points and
  isn't at the rope. It costs 2, and a wrong guess costs 1. A right one wins what's left, and 3 more
  for the first. Each painter earns the average, rounded up. Nobody wins twice, and scores change
  only when a round ends and its prizes are added.
- **Views.** A painter's view holds just the round's subject, their patch and its border. A
  guesser's holds just the blur at their own distance, which they've paid for and which is never
  single cells. The round's subject and picture are released for the replay only when nobody is
  left guessing. Every round goes on to a replay, which steps through each distance in turn,
  whatever anyone does. That each frame is drawn at the right distance is only tested.
- **Other players.** As long as you stay connected, nobody else's command, arrival or departure
  ends the round while you're still guessing. While the round goes on, they can't change your patch,
  points or distance, or cut your turn short.
- **Secrets.** Until a round ends, nothing that the game writes to a player, even a refusal, depends
  on the subject or the paint, except through that player's own view and whether each guess was
  right. Only painters learn the words of a guess, though the proof leaves out one that ends the
  round. A painter can still give the subject away, say by rejoining and talking. How long a reply
  takes isn't hidden: a wrong guess takes microseconds longer if the subject has many alternatives.
- **No stalling.** A round always has a deadline. Each turn gets its whole time, as do planning and
  the last guesses, and each frame of the replay gets three seconds. When time runs out, the game
  moves on exactly one step. No player can restart the clock without moving the game on too. Nobody
  who has left is waited for. That the server wakes in time is only tested.

The proofs are about calls that return, so it's only tested that the server doesn't crash.

Checked at run time: a guesser's points never go below 0.

Also only tested: the name prompt, reading commands and the list, that each command reaches its rule,
that everyone gets the replies, talk and pictures that they should, the words of the messages,
delivering each to the right connection, dealing the subjects, and players who flood or act at once.

## The code
In src/, canvas.stet and view.stet are the picture and its views, and round.stet has a round's
rules. party.stet runs the evening, in the words of narration.stet and drawing.stet, and chat.stet
keeps the recap and the limit on talk. room.stet and session.stet connect the party to the players, and
link.stet notices those who don't keep up. secrecy.stet is the proof about secrets. test/play.py and
test/flood.py play a full round and a flood against the built server.

slow/links.py tries dead links and backlogs on real sockets. It takes over three minutes, so
`stet test` leaves it out. Run it after `stet build` if you change how messages are sent.
