#!/usr/bin/env python3
"""A stranger floods the built server, and players who read at 125 KB/s keep their seats."""
import os
import socket
import subprocess
import time
from concurrent.futures import ThreadPoolExecutor

ADDRESS = ("127.0.0.1", int(os.environ["PORT"]))


def ask_for_seat(name):
    """Returns the connection, and the answer to the name."""
    with socket.create_connection(ADDRESS, timeout=30) as connection:
        stream = connection.makefile("rwb")
    send(stream, name)
    return stream, [stream.readline() for _ in range(3)][-1]


def send(stream, text):
    stream.write(text.encode() + b"\n")
    stream.flush()


def read_slowly_to_scores(stream):
    for line in stream:
        assert line != b"The round is over.\n"
        if line == b"Scores:\n":
            return
        time.sleep(len(line) / 125_000)
    raise AssertionError("a reader was dropped")


def flood(name, talk, tries):
    began, seatings, lines_heard = time.monotonic(), 0, 0
    for _ in range(tries):
        stream, answer = ask_for_seat(name)
        with stream:
            if answer.startswith(b"Welcome"):
                seatings += 1
                send(stream, talk + "quit")
                lines_heard += stream.read().count(b" says: ")
            else:
                assert answer + stream.readline() == b"Not so fast.\nWhat's your name?\n"

    periods = 1 + (time.monotonic() - began) // 5
    assert 20 <= seatings <= 20 * periods, seatings
    assert not talk or 5 <= lines_heard <= 5 * periods, lines_heard


def play(pool):
    players = [ask_for_seat(name)[0] for name in ["ann", "bob", "cy", "di"]]
    send(players[0], "start")
    readers = [pool.submit(read_slowly_to_scores, player) for player in players]
    time.sleep(5.1)
    flood("eve", f"say {'x' * 250}\n" * 5, 500)
    time.sleep(5.1)
    flood("猫" * 16, "", 10_000)
    for player, reader in zip(players, readers):
        send(player, "who")
        reader.result()


with open("list.txt", "w") as file:
    file.write("house\n")
command = [os.environ["PROGRAM"], "--listen", "%s:%d" % ADDRESS, "--subjects", "list.txt"]
server = subprocess.Popen(command, stdout=subprocess.PIPE)
try:
    assert server.stdout.readline().startswith(b"listening")
    play(ThreadPoolExecutor(4))
finally:
    server.kill()
