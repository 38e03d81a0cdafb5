#!/usr/bin/env python3
"""Plays README.md's example against the built server, which has to answer as it's shown there."""
import re
from itertools import chain
from pathlib import Path

from harness import serving


def read_example():
    """Returns each step as its player, what they type, and the lines that are shown under it."""
    page = (Path(__file__).resolve().parent.parent / "README.md").read_text(encoding="utf-8")
    section = page.split("## An example round\n")[1].split("\n## ")[0]
    steps = []
    for line in re.findall(r"^    (.*)", section, re.MULTILINE):
        if typed := re.fullmatch(r"(\w+)> (.*)", line):
            steps.append((typed[1], typed[2], []))
        elif steps:
            steps[-1][2].append(line)
    return steps


def skip_earlier_messages(player):
    player.enter("say")
    player.until("Say what?")


def play(server, steps):
    """Returns False if chance deals other roles than the example's."""
    players = {}
    for name, typed, shown in steps:
        if name in players:
            skip_earlier_messages(players[name])
            players[name].enter(typed)
            answer = players[name].read_line()
        else:
            players[name], answer = server.ask_for_seat(typed)
        heard = chain([answer], iter(players[name].read_line, ""))

        # The example leaves out the blank line before a heading or a picture.
        for before, line in zip(["..."] + shown, shown):
            if line == "...":
                continue
            if before == "...":
                assert f"{line}\n" in heard, f"{name} never heard {line}"
            elif (told := next(heard)) != f"{line}\n":
                assert told.startswith(("Painters: ", "Guessers: ")), (told, line)
                return False
    return True


def play_on_new_server(steps):
    with serving("house\n") as server:
        return play(server, steps)


# One deal in 24 is the example's.
steps = read_example()
assert steps and any(play_on_new_server(steps) for _ in range(1000))
