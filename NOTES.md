# Notes

## Rules that must always hold
1. Each cell of a distant view is the average darkness of exactly the cells that it covers, rounded
   to the nearest shade, with a half going to the darker one.
2. A painter can change only their own patch, only on their turn, and only a few strokes at a time.
3. A guess is right only if it's the subject or one of its listed alternatives.
4. Until the round is over, the server tells nobody but the painters the subject. A painter sees
   only their patch and the thin border around it, and a guesser only the blur that they paid for.
5. Nobody spends points that they don't have, or wins twice in a round.
6. A player who goes quiet or leaves can't stall the game.
7. A round starts on a blank canvas. It gives exactly one role to everyone who's there and isn't
   away, and none to anyone else.
8. Going away or coming back changes nobody's score, shows nobody a secret, and neither lengthens
   nor shortens the round in play.
9. Until a round is over, nothing that a painter says in it reaches anyone but its painters, and
   nothing that a winner says reaches anyone but its painters and winners. The others can't even
   tell that it was said, from the limits on talk and seats or otherwise, except by when a player
   who has stopped reading is dropped.
10. Talking and recapping change no cell, turn, deadline, point or score.
11. Nothing is painted during planning, and nobody can make it outlast its time, or end it while
    another painter still has time and isn't ready, except by ending the round.
12. A stroke and then its undoing leave the picture exactly as it was. Undoing moves no deadline,
    and changes nobody's points or score.
13. Nobody else's talking, joining or leaving disconnects a player who reads at 125 KB/s, and nor
    does that player's own silence. Someone partway through an overlong line isn't reading.

## Other rules that a player would notice
### Seats
- **The party.** A server holds one party, and saves nothing. An eleventh player is turned away. The
  host has no special powers in the game.
- **Names.** A name is one word of up to 16 characters, and is taken whatever its case.
- **The name prompt.** There `quit` closes the connection, and `help` shows the commands and asks
  again, whatever their case. Neither takes a seat or is announced. Any other command is taken as a
  name. A connection is closed after five silent minutes there.
- **Too many seatings.** A name that would be the twenty-first seated in five seconds gets "Not so
  fast." and the prompt again. That isn't counted, and nobody else is told.
- **Joining.** Someone who joins during a round sees no picture until the replay, and plays from the
  next round.
- **Leaving,** or losing the connection, gives up the seat, the name and the score. A painter's
  patch stays as it is, and their turns are skipped. A guesser who leaves without winning counts as
  0 in the painters' average. The round goes on, however few are left.
- **Being away** begins as a round ends, before its replay. It comes to those who sent no line after
  the `start`, if the clock ran out on one of their turns, or on the last guesses while they were
  still guessing. Planning's clock doesn't count.
  - They don't count toward the four that a round needs, the number of painters, or the lobby's
    "players are here". They're told who has which role, and otherwise see a round as someone who
    joined during it does.
  - Their line of the scores ends with ` (away)`. Right under each round's closing scores, they alone
    are told how to come back.
  - Any line brings them back, even an empty or refused one, or `quit`. Everyone is told, and then
    the line is answered. If a round is under way, they play from the next.

### Rounds
- **Who paints.** Chance settles a tie among those who have painted least. Someone who arrives or
  comes back counts as having painted at least as often as whoever has painted least among the
  others who aren't away, or among all the others if every one is.
- **Subjects.** None comes up again until the whole list has been used. Each is shown as it's listed.
- **Planning** doesn't hold up guessing, stepping closer or looking. It doesn't wait for a painter
  who has left, and if none is left, the last guesses begin. Everyone is told when a painter is
  ready. That can't be taken back, but they can still talk.
- **Ink.** Darkness runs from 0 to 8. Paper is 0, light ink is 4 and dark ink is 8, and a stroke
  replaces whatever was under it. A stroke that names a cell outside the patch is refused whole.
- **Undoing** out of turn gets "It isn't your turn.", and with no stroke to take back "Nothing to
  undo." An undone stroke is in no later view or replay, though anyone who looked while it was there
  has seen it. There's no redo, and no limit on how often a painter may undo while their turn lasts.
- **Guesses** count from the start of a round. The same wrong guess costs a point each time.
  Everyone is told who got it right.
- **Points.** A guesser spends only those that are dealt for the round, and never their score. They
  are out once they have none.

### Talk
- **A `say`** is never a guess, even if it names the subject. Its text keeps its case, with each run
  of plain spaces made one. The speaker gets the same line as the hearers, and those who are away
  hear what everyone does.
- **The limit** of five counts the player's accepted lines of less than five seconds ago, whoever
  heard them and whatever round they were in. It also counts those that everyone heard from anyone
  who left before the player joined, whatever the names. A refused or empty `say` isn't heard,
  counted or kept.
- **A recap** is oldest first and as first shown. It has the lines of painters who have left, and no
  whispers. It's kept until the next round begins, even for someone who joins after it was said.

### Text
- **A line** is at most 256 bytes of UTF-8, with no control characters but tabs. One that's refused
  or isn't understood costs nothing, not even a stroke, and the connection stays open.
- **Hidden characters,** such as a soft hyphen, don't make a name differ from a taken one, or from
  `help` or `quit` at the prompt. The list is read as it looks too: a subject or an alternative can
  be guessed without them, and they hide no blank line, comment or fault. The marks of direction
  U+200E, U+200F and U+061C are taken out of every line, typed or listed, though they count toward
  its size. The other controls of direction, such as U+202E, are refused.
- **The list** may have 10,000 subjects, 250 bytes on a subject's line, and 4 MiB in all. Two lines
  may share an alternative, but not a subject, and subjects are compared as guesses are. For the
  faults that README.md lists, a digit of any script counts, and so does any kind of space.

### Connections
- **Falling behind.** A player leaves within 90 seconds of any of these, whatever they're partway
  through sending or being sent. Private talk counts, as any message does.
  - A message begins to wait for them, and their machine then takes nothing for a minute. Someone
    partway through an overlong line is sent nothing until they end it, so they leave once a message
    has waited a minute. Where nothing is sent, a dead link is noticed within about 200 seconds.
  - Over 64 KB is waiting in the server's own queue. They're told "You fell too far behind." should
    they read that far.
  - Over 64 KB is waiting, counting what the system has buffered for them. They stay if they get
    back under that within a minute, or are reading at least 64 KB a second.
