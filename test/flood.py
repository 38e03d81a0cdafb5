#!/usr/bin/env python3
"""A stranger floods the built server, and players who read at 125 KB/s keep their seats."""
import time
from concurrent.futures import ThreadPoolExecutor

from harness import serving


def read_slowly_to_scores(player):
    for line in player.stream:
        assert line != b"The round is over.\n"
        if line == b"Scores:\n":
            return
        time.sleep(len(line) / 125_000)
    raise AssertionError("a reader was dropped")


def flood(server, name, talk, tries):
    began, seatings, lines_heard = time.monotonic(), 0, 0
    for _ in range(tries):
        stranger, answer = server.ask_for_seat(name)
        if answer.startswith("Welcome"):
            seatings += 1
            stranger.enter(talk + "quit")
            lines_heard += stranger.stream.read().count(b" says: ")
        else:
            assert answer + stranger.read_line() == "Not so fast.\nWhat's your name?\n"
        stranger.close()

    periods = 1 + (time.monotonic() - began) // 5
    assert 20 <= seatings <= 20 * periods, seatings
    assert not talk or 5 <= lines_heard <= 5 * periods, lines_heard


def play(server, pool):
    players = [server.seat(name) for name in ["ann", "bob", "cy", "di"]]
    players[0].enter("start")
    readers = [pool.submit(read_slowly_to_scores, player) for player in players]
    time.sleep(5.1)
    flood(server, "eve", f"say {'x' * 250}\n" * 5, 500)
    time.sleep(5.1)
    flood(server, "猫" * 16, "", 10_000)
    for player, reader in zip(players, readers):
        player.enter("who")
        reader.result()


with serving() as server:
    play(server, ThreadPoolExecutor(4))
