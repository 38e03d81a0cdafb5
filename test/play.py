#!/usr/bin/env python3
"""Plays a whole round of ten against the built server, over real sockets, with the longest list."""
from harness import serving

LONGEST_LIST = "".join(f"thing {number:04}" + ",a" * 120 + "\n" for number in range(10_000))


def picture(player, title):
    player.until(f"The picture {title}:")
    return [player.until("|") for _ in range(24)]


def play(server):
    players = {f"p{number}": server.seat(f"p{number}") for number in range(10)}
    assert server.ask_for_seat("late")[1] == "Sorry, the party is full.\n"

    players["p0"].enter("start")
    painters = [players[name] for name in players["p0"].listed("Painters: ")]
    guessers = [players[name] for name in players["p0"].listed("Guessers: ")]
    [subject] = painters[0].listed("The secret subject is: ")

    # One guesser asks for megabytes of pictures and reads none of them, which holds nobody up.
    flooder = guessers.pop()
    flooder.enter("look\n" * 10_000)

    # The painters say as much as they may, in the longest lines, and the last ten are kept.
    plan = []
    for painter in painters:
        texts = [str(number) * 252 for number in range(6)]
        painter.enter("\n".join(f"say {text}" for text in texts))
        painter.until("Not so fast.")
        plan += [f"{painter.name} says to the painters: {text}" for text in texts[:5]]
        painter.enter("ready")

    # Each painter fills their patch a row at a time, in alternate inks. They begin each turn by
    # ruining it with three strokes, and taking those back.
    for turn in range(3):
        for painter in painters:
            painter.until("Your turn")
            painter.enter("\n".join(["dark box a1 l12"] * 3 + ["undo"] * 4))
            painter.until("Nothing to undo.")
            for row in range(4 * turn + 1, 4 * turn + 5):
                painter.enter(f"{'dark' if row % 2 else 'light'} a{row} l{row}")

    for guesser in guessers:
        guesser.until("Brushes down!")
        guesser.enter("look")
        assert picture(guesser, "from the street") == ["|" + "#" * 72 + "|"] * 24
        guesser.enter("guess " + "x" * 250)
        guesser.until("No. You have 9 points left.")
        guesser.enter("guess " + subject.upper())
        guesser.until("Yes!")

    flooder.close()
    stripes = ["|" + "@" * 72 + "|", "|" + "=" * 72 + "|"] * 12
    for player in painters + guessers:
        assert picture(player, "with your nose on the canvas") == stripes
        player.until(f"12  {guessers[0].name} (+12)")
        player.enter("recap")
        assert [player.until("says to the painters") for _ in range(10)] == plan[-10:]


with serving(LONGEST_LIST) as server:
    play(server)
    server.process.terminate()
    assert server.process.wait(10) == 0
