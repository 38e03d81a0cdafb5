# Notes

## Open questions
- **Should an unfinished line that's too long cost a seat after a minute?** Its sender is sent
  nothing until they end it, so the server can't tell whether their link is alive. They're taken not
  to be reading meanwhile, so rule 15 doesn't cover them, and they leave once any message has waited
  a minute. The alternative is to keep them until 64 KB is waiting, but then a link that dies in such
  a line holds its seat for over three minutes.
- **Is what the system has buffered for a player "waiting"?** Taken to be, since it can be several
  times 64 KB. But so as not to drop someone for one burst, or for asking for many replies at once,
  it counts only if they stay over 64 KB behind for a minute, and read less than 64 KB a second.

## Rules that must always hold
1. Each cell of a distant view is the average darkness of exactly the cells that it covers, rounded
   to the nearest shade, with a half going to the darker one.
2. A painter can change only their own patch, only on their turn, and only a few strokes at a time.
3. A guess is right only if it's the subject or one of its listed alternatives.
4. Until the round is over, a painter sees only their patch and the thin border around it, and a
   guesser sees only the blur that they have paid for.
5. The server tells nobody but the painters the subject until the round is over.
6. Nobody spends points that they don't have, or wins twice in a round.
7. A player who goes quiet or leaves can't stall the game.
8. A round starts on a blank canvas. It gives exactly one role to everyone who's there and isn't
   away, and none to anyone else.
9. Going away or coming back changes nobody's score, shows nobody a secret, and neither lengthens
   nor shortens the round in play.
10. Until a round is over, nothing that a painter says in it reaches anyone but its painters, and
    nothing that a winner says reaches anyone but its painters and winners. The others can't even
    tell that it was said, from the limits on talk and seats or otherwise, except by when a player
    who has stopped reading is dropped.
11. Talking and recapping change no cell, turn, deadline, point or score.
12. Nothing is painted during planning, and nobody can make it outlast its time, or end it while
    another painter still has time and isn't ready, except by ending the round.
13. A stroke and then its undoing leave the picture exactly as it was.
14. Undoing moves no deadline, and changes nobody's points or score.
15. Nobody else's talking, joining or leaving disconnects a player who reads at 125 KB/s, and nor
    does that player's own silence.

## Other rules that a player would notice
- The host is whoever runs the server and gives it the list. They have no special powers in the
  game, and any player may start a round.
- Darkness runs from 0 to 8. Paper is 0, light ink is 4 and dark ink is 8, and a stroke replaces
  whatever was under it. So light ink is gray paint, and not an eraser.
- A stroke that names a cell outside the patch is refused whole, and isn't used up.
- `undo` reaches only the current turn, so a fourth stroke stays. Out of turn it gets "It isn't your
  turn.", and at the start of a turn "Nothing to undo."
- Nobody else is told of an `undo`. The stroke is in no later view or replay, though anyone who
  looked while it was there has seen it. There's no redo, and no limit on how often a painter may lay
  a stroke and take it back while their turn lasts.
- Planning is part of the round, so guessing, stepping closer, looking, joining and leaving work as
  in a turn. It ends when every painter who's still there is ready, or its time runs out. If no
  painter is left, the last guesses begin. Its running out doesn't count toward anyone's being away.
- Everyone is told when a painter is ready. That can't be taken back, but they can still talk.
- `say` costs nothing, and is never a guess, even if it names the subject. Its text keeps its case,
  with each run of spaces made one. The speaker gets the same line as the hearers. A guesser who's
  out of points, or someone with no role, is heard by everyone, even by those who are away.
- A `say` is refused if five of that player's were accepted less than five seconds ago, whoever
  heard them and whatever round they were in. A refused or empty one isn't heard, counted or kept.
  Lines that everyone heard, from anyone who left before a player joined, count toward that player's
  five, whatever the names. Private lines never count toward anyone else's.
- If twenty seats were taken less than five seconds ago, a name that would be seated gets "Not so
  fast." and the name prompt again. That isn't counted, and nobody else is told.
- A recap is oldest first and as first shown. It has the lines of painters who have left, and no
  whispers. It's kept until the next round begins, even for someone who joins after it was said.
- A guesser spends only the points that are dealt for the round, and never their score.
- A guess counts from the start of a round, even before anything is painted.
- A guess ignores case, extra spaces, how an accent was typed and the shape of an apostrophe, and
  nothing else. "a cat" and "cats" are wrong unless they're listed. Case goes by Unicode's rules, so
  ß counts as ss. The same wrong guess costs a point each time.
- In guesses and in the list, ‘ (U+2018) and ’ (U+2019) count as the straight `'`, also in deciding
  whether two lines have the same subject. All other punctuation matters, and a subject is shown as
  it's listed.
- Only the painters are told a wrong guess. Everyone is told who got it right.
- A guesser can't spend their last point on a step, and is out once they have no points.
- Those who have painted least paint next, and chance settles a tie. A newcomer counts as having
  painted as often as whoever has painted least among those who aren't away. Someone who comes back
  counts as having painted at least that often. When everyone else is away, both go by whichever of
  those others has painted least.
- No subject comes up again until the whole list has been used.
- Someone who joins during a round sees only the replay, and plays from the next round.
- When a round ends, before its replay, a player becomes away if they sent no line after it began,
  and the clock ran out on one of their turns, or on the last guesses while they were still
  guessing. The `start` that began it doesn't count as a line. That round is scored as usual.
- An away player keeps their name, score and seat for as long as they're connected. They don't count
  toward the four that a round needs, the number of painters, or the lobby's "players are here".
  They're told who has which role, and otherwise see a round as someone who joined during it does.
- `who` and the closing scores end an away player's line with ` (away)`. Right under each round's
  closing scores, they alone are told how to come back.
- Any line brings an away player back, even an empty or refused one, or `quit`. Everyone is told,
  and the line is then handled as usual. Someone who comes back during a round plays from the next.
- Leaving or losing the connection gives up the seat, the name and the score. A painter's patch
  stays as it is, and their turns are skipped. A guesser who leaves without winning counts as 0 in
  the painters' average. The round goes on, however few are left.
- A server holds one party, and saves nothing. An eleventh player is turned away.
- A name is one word of up to 16 characters, and is taken whatever its case and whatever hidden
  characters are in it. A connection that gives none is closed after five silent minutes.
- At the name prompt, `quit` says goodbye and closes the connection, and `help` shows the commands
  and asks again, whatever their case or hidden characters. Neither takes a seat or is announced.
  Any other command there is taken as a name.
- A line is at most 256 bytes of UTF-8, with no control characters but tabs. A line that's refused
  or isn't understood costs nothing, and the connection stays open. Someone who's partway through
  sending a line that's too long is sent nothing until they end it.
- Every line, typed or listed, is read as if the marks of direction U+200E, U+200F and U+061C weren't
  in it, though they count toward its size in bytes. Nobody is sent them. The other controls of
  direction, such as U+202E, are refused.
- A player whose machine has taken nothing for a minute, while something waits for it, has stopped
  reading. They leave as usual, within 90 seconds of the first undelivered message, however many
  follow it. Where nothing is sent, a dead link is noticed within about 200 seconds.
- A player with over 64 KB of messages waiting leaves within 90 seconds, whatever they're partway
  through sending or being sent. Private talk counts toward that, as any message does. If that much
  is in the server's own queue, they're told "You fell too far behind." should they read that far.
  If it's only that much along with what the system has buffered for them, they stay if they get
  back under it within a minute, or are reading at least 64 KB a second.
- The list is read as it looks. A subject or alternative with hidden characters in it, such as a
  soft hyphen, can be guessed without them, and they don't stop a line being blank or a comment.
  Nor do they hide the faults that README.md lists, for which a digit of any script counts, and so
  does any kind of space.
- The list may have 10,000 subjects, 250 bytes on a subject's line, and 4 MiB in all. Two lines may
  share an alternative, but not a subject. If the list is faulty, the server says why and doesn't
  start.
