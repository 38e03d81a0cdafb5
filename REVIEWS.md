# Reviews

## 2027-01-08, of f4c3e7a
Tried on the built server, over real sockets:
- A random round of strokes, undos, steps and guesses for each party size from four to ten. Every
  patch, border, blur, replay frame and score that was compared matched a separate model.
- Odd names, commands, guesses and lists: accents, hidden characters, other scripts, HTTP's words,
  bad UTF-8, UTF-16, other separators and overlong lines. Turn and planning times up to 292 years.
- Leaving and rejoining in a round, ten silent players, players who stop reading, 4,000 connections
  giving a name at once, a stranger who keeps reconnecting, and stopping the server in a round.

### Bugs
1. **A stranger can get players who are still reading thrown out, which wipes their scores and can
   end the round.**
   - Input: with the list `house` and `--plan-time 0s`, four play a round, and start a second. The
     two guessers have 12 points of score each, and read without a break at 125 KB/s, as on a
     1 Mbit/s link. A fifth client then does this 500 times, one connection after another: it sends
     the name `eve`, five lines of `say` with 250 letters each, and `quit`, and reads to the end.
     That takes 0.1 s on loopback.
   - Right answer: the four keep their seats and scores, and the round goes on. NOTES.md drops only
     "a player who stops reading", and README.md said that nobody's command, arrival or departure
     ends a round while another is still guessing. It also allows five lines of talk in five seconds.
   - What happened, in three runs of three: all 2,500 lines were accepted. Both guessers were sent
     `You fell too far behind.` and disconnected, and the round ended. One who rejoined under the
     same name had a score of 0. With 1,000 connections, guessers who read at 10 Mbit/s were dropped
     too. Players who read at loopback's full speed stayed, and so did everyone when `eve` only
     joined and quit, 10,000 times.
2. **Minor: 64 KB of waiting messages doesn't disconnect a player when NOTES.md says it does.**
   - Input: a player sends 12,000 lines of `help` and reads nothing, or sends 300 bytes with no line
     ending. Another client then joins and quits 1,500 times under a 16-letter name, which is over
     64 KB of messages.
   - Right answer: the player is disconnected then, "once a send has been stuck for a minute or
     64 KB of messages are waiting".
   - What happened: the first kept their seat for another 60 s. The second was still in `who` after
     70 s, and was dropped only on ending the line.

### For the owner to decide
Each of these was seen. None breaks a rule in README.md or NOTES.md, but each could hurt a player.
- **A slip in a turn's fourth stroke can't be undone.** After three strokes and `dark box a1 l12`,
  `undo` gets `It isn't your turn.`, and on the next turn `Nothing to undo.` The patch stays ruined,
  which is what the ticket set out to stop. This is NOTES.md's open question.
- **Guessers can `look` at a stroke that's then undone.** So a painter can signal with any number of
  pictures, and leave none in the replay.
- **A painter can tell the guessers the subject** by quitting, rejoining under the same name and
  typing `say it is house`, which everyone hears.
- **Ten silent connections lock the party.** All ten become away, the lobby says `0 players are
  here.`, and a newcomer gets `Sorry, the party is full.` Nobody can free their seats.
- **Only a plain comma separates names in the list, and always does.** `cat;kitten`, `猫，ねこ`,
  `"cat","kitten"`, `cat # easy` and a tab between two names all load without a warning, and then
  `cat` or `猫` is a wrong guess. For `1,000 cranes`, `1` wins and `1,000 cranes` doesn't.
- **Names can look alike.** `ann` with a Cyrillic `а`, or followed by a blank Braille character
  (U+2800), is seated beside `ann`.

## 2027-01-08, second review, of b189cfe
The code hasn't changed, so the two bugs above are still open. This review looked elsewhere, on the
built server, over real sockets and on the real clock:
- Twenty random evenings of seven minutes, with 331 rounds of four to ten players, against a
  separate model. Planning, timeouts, going away and coming back, joining and leaving at any stage,
  who paints next, dealing, who hears each line, the limit on talk, recaps and scores all matched.
- One evening of 80 rounds, with ten players and 10,000 subjects. Memory stayed at 50 MB.
- Ten `start`s at once, four right guesses at once, and a guess sent just before hanging up. Turns
  kept their time while four players flooded. The name prompt closed after its five minutes.
- The host's side: a list that's linked, piped, missing, cut short or doubled, odd times, a port in
  use, a limit of 64 open files, and suspending, killing and restarting the server in a round.
- Players whose network goes dead without closing the connection, and marks of text direction.

### Bugs
1. **A player whose network drops keeps their seat and name for about 16 minutes, and in a party of
   ten they can't get back in.**
   - Input: five join, and `ed`'s link goes dead with no FIN or reset, as when a laptop loses its
     wifi. That was imitated by a filter on ed's own socket that drops every packet
     (`SO_ATTACH_FILTER`), with Linux's default TCP settings. Ann types `say hi`, and ed connects
     afresh as `ed`. In another run, one of ten drops during a round, and comes back under a new name.
   - Right answer: the seat and name are free after about a minute. NOTES.md says that "losing the
     connection gives up the seat, the name and the score", and that a player who stops reading is
     disconnected "once a send has been stuck for a minute". Ann's line can't be delivered.
   - What happened: ed got `That name is taken.`, and `ed left.` came after 940 s. With a round in
     play it took 1,000 s, and in a lobby where nothing was sent, 193 s. The one of ten got `Sorry,
     the party is full.` at once, after 120 s and after 400 s, which was the last try. Nobody can
     free the seat. Unlike bug 2 above, this needs no flood and no odd input.

### For the owner to decide
- **Invisible marks of direction are refused, though other hidden characters are ignored.** They can
  come with pasted Hebrew or Arabic. A list with U+200E or U+200F beside a subject doesn't load, and
  the host is told that the line "isn't plain UTF-8 text", though it's valid and looks right. With
  one, a short name or `quit` at the prompt gets `A name is one word of up to 16 characters.`, and a
  right guess gets `Please type plain text.` NOTES.md's rules on hidden characters don't except
  them, unless they count as control characters.
- **A player can fake a line from the server.** Runs of no-break spaces in `say` aren't made one. So
  ann's `say hi`, then 68 of them, then `The subject was: cat` is sent as typed, and the last part
  begins at column 81, where a terminal of 80 columns starts a new line.

## Since those reviews
All three bugs are fixed, as are the misread lists and the marks of direction. The owner has settled
that a fourth stroke stays, and that the other points stay as they are.
