# Step Back to See

This is a drawing party game for four to ten friends, who each play from a terminal. The painters
share a secret subject and draw it together, but each sees only their own patch of the canvas. The
guessers see the whole canvas, but only as a blur, and they can spend points to step closer.

## Hosting a game
The host builds the server, and starts it with a list of subjects, such as the one that comes with it:

    stet build
    tmp/main --listen 127.0.0.1:4000 --subjects subjects.txt

Each player connects with any line-by-line client, in a terminal of at least 80 by 40, and gives a
name:

    nc 127.0.0.1 4000

For friends on other machines, listen on `0.0.0.0:4000`. There are no passwords, so anyone who can
reach the port can join. A turn lasts 60 seconds, and so does planning. You can change them with
`--turn-time 90s` and `--plan-time 90s`. Each must be at least a second, but `--plan-time 0s` turns
planning off.

## An example round
After `stet build`, start a server whose only subject is `house`:

    echo house > tmp/house.txt
    tmp/main --listen 127.0.0.1:4000 --subjects tmp/house.txt

Run `nc 127.0.0.1 4000` in four other terminals. Below, `ann> start` means that ann types `start`.
The lines under it are what she gets in reply, and `...` stands for some that are left out. First,
each player answers `What's your name?`, and one of them starts a round.

    ann> ann
    Welcome, ann! Type help for the commands.
    1 player is here. A round needs 4.
    bob> bob
    cy> cy
    di> di
    ann> start
    === A new round ===
    Painters: ann, bob
    Guessers: cy, di
    The secret subject is: house
    You paint the left of one big picture, so draw just that part.

**Chance deals the roles,** so your names will probably be in another order. Let the first painter
type ann's lines, the second bob's, and the guessers cy's and di's. With a longer list, chance picks
the subject too.

The painters end their minute of planning early. Then ann has a minute for her turn, in which she
paints the left half of a wall. Her patch shows blank paper as dots.

    ann> ready
    ann is ready.
    bob> ready
    bob is ready.
    ann> dark box e5 l12
    Your patch, the left of: house
          a b c d e f g h i j k l
         +------------------------+
     1   |. . . . . . . . . . . . |.
     2   |. . . . . . . . . . . . |.
     3   |. . . . . . . . . . . . |.
     4   |. . . . . . . . . . . . |.
     5   |. . . . @@@@@@@@@@@@@@@@|.
     6   |. . . . @@@@@@@@@@@@@@@@|.
     7   |. . . . @@@@@@@@@@@@@@@@|.
     8   |. . . . @@@@@@@@@@@@@@@@|.
     9   |. . . . @@@@@@@@@@@@@@@@|.
    10   |. . . . @@@@@@@@@@@@@@@@|.
    11   |. . . . @@@@@@@@@@@@@@@@|.
    12   |. . . . @@@@@@@@@@@@@@@@|.
         +------------------------+
    3 strokes left.

Cy sees both patches, but each block of 6 by 6 cells has just one shade. From light to dark, the
shades are a blank and then `.:;=*#%@`.

    cy> look
    The picture from the street:
    +------------------------------------------------+
    |............;;;;;;;;;;;;                        |
    |............;;;;;;;;;;;;                        |
    |............;;;;;;;;;;;;                        |
    |............;;;;;;;;;;;;                        |
    |............;;;;;;;;;;;;                        |
    |............;;;;;;;;;;;;                        |
    |;;;;;;;;;;;;@@@@@@@@@@@@                        |
    |;;;;;;;;;;;;@@@@@@@@@@@@                        |
    |;;;;;;;;;;;;@@@@@@@@@@@@                        |
    |;;;;;;;;;;;;@@@@@@@@@@@@                        |
    |;;;;;;;;;;;;@@@@@@@@@@@@                        |
    |;;;;;;;;;;;;@@@@@@@@@@@@                        |
    +------------------------------------------------+
    You have 10 points.
    cy> guess box
    No. You have 9 points left.
    cy> guess house
    Yes! You win 12 points.

Once di has got it too, everyone watches the replay, and is then shown the scores.

    di> guess house
    Yes! You win 10 points.
    ...
    The subject was: house
    ...
    Scores:
       12  cy (+12)
       11  ann (+11)
       11  bob (+11)
       10  di (+10)

## How to play
Once four are there, anyone types `start`. Four or five players make two painters, six to eight make
four, and nine or ten make six. The rest guess, and those who have painted least paint next.

**Painters** each have a patch of 12 by 12 cells, and see one cell beyond it on every side. They
first have a minute to plan who draws what. Then they paint one after another, with three turns of
four strokes each.

| Type | To |
|-|-|
| `say roof meets at row 2` | talk to the other painters, at any time in the round |
| `recap` | see the last ten lines said to the painters |
| `ready` | finish planning. It ends early once every painter is ready |
| `dark c3` or `light c3` | paint one cell. Columns are a to l, and rows are 1 to 12 |
| `dark a1 l12` | paint a straight line |
| `light box c3 f8` | paint a filled box |
| `undo` | take back this turn's last stroke, to lay again. Repeat it to take back the one before |
| `pass` | end the turn early |

A turn's strokes can't be undone once it's over, and the fourth stroke ends it at once.

**Guessers** get 10 points for the round, and start in the street, where 6 by 6 cells look like one.
They're shown the picture after each turn, and have one more turn's time after the last.

| Type | To |
|-|-|
| `guess ice cream` | win the points that are left, and 3 more for being first. A wrong guess costs 1 |
| `closer` | spend 2 points to step to the doorway (4 by 4), the bench (3 by 3) and the rope (2 by 2) |

A guesser has to keep a point to guess with, and only the painters are told a wrong guess. Each
painter earns the average of what the guessers won, rounded up. When nobody is left guessing,
everyone is shown the picture at every distance, from the street to the single cells.

**Anyone** may type `look`, `who` (for the scores), `help` or `quit`. The last two also work at the
name prompt.

Anyone may `say` something, up to five times in five seconds. Until the round is over, only painters
hear a painter, and only painters and winners hear a guesser who has got it. Everyone hears the rest.
Between rounds, anyone may `recap` to see what the plan was.

Someone who types nothing for a whole round, and lets their time run out in it, is marked as away.
They keep their seat, name and score, but sit out until they press Enter. Someone whose link is dead
for a minute, or who falls far behind in reading, is disconnected and loses all three. NOTES.md has
the finer rules.

## Writing a list of subjects
Each line of the list is a subject and then its alternatives, as in `cat, kitten, kitty`. A line
that begins with `#` is a comment.

A guess has to be one of those names, apart from case, extra spaces and how an accent was typed. The
curly apostrophes `‘` and `’` count as `'`, but other punctuation matters. Case goes by Unicode's
rules, so ß counts as ss: `fussball` wins for `Fußball`, and so does `Masse` for `Maße`. List any
other spelling as an alternative, such as Turkish capitals in `Işık, IŞIK`.

If the list is faulty, the server says why and doesn't start. Only a plain comma separates names, and
no name can hold one. So it's a fault if a line that isn't a comment has any of these:
- `;` or `"`
- the commas `，` (U+FF0C), `、` (U+3001) or `،` (U+060C)
- a tab inside a name
- a `#` after a space or tab, as in `cat # easy`. `C#` is fine
- a comma directly between two digits, as in `1,000 cranes`. `1000 cranes` and `7, 7up` are fine

## What's proved
The proofs cover the game's rules, and which players the game writes to. They stop short of the
connections, and they're about calls that return.

- **The blur.** Each cell of a distant view is the average darkness of exactly the cells that it
  covers, rounded to the nearest shade with a half going darker. Those blocks cover the whole canvas.
- **Views.** A painter's view holds just the round's subject, their patch and its border. A
  guesser's holds just the blur at their own distance, which they've paid for and which is never
  single cells.
- **A new round** has a blank canvas and three turns for each painter, and each guesser is in the
  street with 10 points. Everyone who's there and isn't away gets exactly one role, and nobody else
  gets any.
- **Planning** begins each round unless its time is 0s, and the canvas is blank for as long as it
  lasts. Nothing moves its deadline, and it never starts again. Unless the round ends first, it ends
  just when every painter is ready or has left, or its time is up, which counts against nobody.
- **Painting.** A stroke is accepted just when it's that painter's turn, and it changes no cell of
  anyone else's patch. A turn has at most four strokes, not counting undone ones. Only a stroke or
  an undo changes any cell.
- **Undoing** is accepted just when it's that painter's turn, and a stroke of that turn is still
  there. It gives the last stroke back, and leaves the picture exactly as it was before that stroke.
  It changes no turn, deadline, point or score, and nobody else is told.
- **Guessing.** A guess is right just when it's the subject or a listed alternative, apart from case,
  spacing, curly apostrophes and how an accent was typed. That relies on Stet's Unicode library. If
  the guess, the subject and its alternatives are all single ASCII words, only case is ignored.
- **Points.** A step is accepted just when the guesser is still guessing, has more than 2 points and
  isn't at the rope. It costs 2, and a wrong guess costs 1. A right one wins what's left, and 3 more
  for the first. Each painter earns the average, rounded up. Nobody wins twice, and scores change
  only when a round ends and its prizes are added.
- **The replay.** The subject and the picture are released for it only when nobody is left guessing.
  Every round goes on to a replay, which steps through each distance in turn, whatever anyone does.
- **Secrets.** Until a round ends, nothing that the game writes to a player, even a refusal, depends
  on the subject or the paint, except through that player's own view and whether each guess was
  right. Only painters learn the words of a guess, though the proof leaves out one that ends the
  round.
- **Talk.** Until a round ends, a painter's line is written only to its painters, and a winner's
  only to its painters and winners. Such a line doesn't count toward anyone else's limit on talk,
  even if they join later, and has no bearing on whether a newcomer is seated. During a round, only
  a painter's `recap` shows whether there's a plan at all. Talking and recapping change no cell,
  turn, deadline, point or score.
- **Being away.** Someone becomes away only as a round ends, and never if the game has had a line
  from them since it began. They still get that round's prize. Coming back leaves the round, its
  deadline and every score as they were.
- **Other players.** As long as you stay connected, nobody else's command, arrival or departure
  ends the round while you're still guessing. While the round goes on, they can't change your patch,
  points or distance, or cut your turn short.
- **No stalling.** A round always has a deadline. Each turn gets its whole time, as do planning and
  the last guesses, and each frame of the replay gets three seconds. When time runs out, the game
  moves on exactly one step. No player can restart the clock without moving the game on too. Nobody
  who has left is waited for.

One more rule is checked at run time, which is that a guesser's points never go below 0.

## What's only tested
- **Connections.** Only tests show that the server doesn't crash, that it wakes in time for each
  deadline, and that it copes with players who flood it or act at once. The same goes for the name
  prompt, and for delivering each message to the right connection.
- **Dropping a player.** Only tests show that a dead link or a backlog costs a seat in time, and
  that other people's talking, joining and leaving can't drop someone who reads at 125 KB/s.
- **Reading text.** Reading commands and the list isn't proved, and nor is it that every line reaches
  the game and each command its rule. That different phrases and accented words stay different as
  guesses is only tested too.
- **Messages.** Their words aren't proved, and nor is it that everyone gets the replies, talk and
  pictures that they should.
- **Pictures.** Only tests cover which of the painter's own cells a stroke changes, the sizes of the
  blur's blocks, turning a view into text, and drawing each frame of the replay at the right distance.
- **Dealing.** Only tests cover which subject comes next, who gets which role, and how often someone
  counts as having painted once they're back.
- **Talk.** Only tests cover the limits of five lines and twenty seatings in five seconds, which
  lines count against a newcomer, and which lines a recap has. They also show that the others can't
  tell, over a whole round, that there was private talk.
- **Being away.** Which of the silent players become away is only tested.

Two leaks aren't prevented at all. A painter can give the subject away, say by rejoining and talking.
And how long a reply takes isn't hidden, so a wrong guess takes microseconds longer if the subject
has many alternatives.

## The code
| In src/ | What it's for |
|-|-|
| main.stet | It reads the options and the list, and starts the server. |
| session.stet | It handles one connection, from the name prompt on. |
| link.stet | It has a player's outbox, and decides when to drop someone who doesn't keep up. |
| room.stet, mail.stet | They share the party among the connections, and carry its messages to them. |
| party.stet | It has the party's state, the ways in which that changes, and the claims about them. |
| course.stet, actions.stet | These parts of the party run a round, and carry out the commands in it. |
| secrecy.stet | This part is the proof about secrets. |
| roster.stet | It knows who is away, and who paints next. |
| chat.stet | It keeps the recap and the limit on talk. |
| round.stet | It has the rules of one round. |
| canvas.stet, view.stet | They are the picture, and the views of it from near and far. |
| narration.stet, drawing.stet | They have all the words and pictures that players are sent. |
| command.stet, names.stet | They read what players type, and have the rule for names. |
| subjects.stet | It reads and deals the list, and judges guesses. |
| cleaning.stet | It cleans the text of typed and listed lines. |

`stet prove --thorough` checks the proofs, and `stet test --thorough --scripts` runs the tests.

- A module's own tests are beside it, and hidden.tests has odd characters for them to use.
- src/rules/ has a file of tests for each of the party's rules, such as undo.tests and talk.tests.
  They play through `Evening`, which is in party.tests.
- main.tests and slow_links.tests run the whole server on a simulated network and clock.
- The scripts in test/ run the built server, through harness.py. play.py plays the largest round,
  flood.py floods one, refusals.py tries faulty lists and options, and example.py plays the example
  on this page.
- slow/links.py tries dead links and backlogs on real sockets. It takes over three minutes, so
  `stet test` leaves it out. Run it after `stet build` if you change how messages are sent.
