#!/usr/bin/env python3
"""Plays against the built server, over real sockets."""
import os
import socket
import subprocess

PORT = int(os.environ["PORT"])


class Player:
    def __init__(self, name):
        self.name = name
        self.socket = socket.create_connection(("127.0.0.1", PORT), timeout=30)
        self.lines = self.socket.makefile(encoding="utf-8")
        self.say(name)

    def say(self, line):
        self.socket.sendall(line.encode() + b"\r\n")

    def until(self, *words):
        """Returns the next line that has one of the words."""
        for line in self.lines:
            if any(word in line for word in words):
                return line
        raise AssertionError(f"{self.name} never heard {words}")


def play():
    players = []
    for number in range(10):
        players.append(Player(f"p{number}"))
        players[-1].until("Welcome")
    Player("late").until("the party is full")


with open("list.txt", "w") as file:
    file.write("walrus")
server = subprocess.Popen(
    [os.environ["PROGRAM"], "--listen", f"127.0.0.1:{PORT}", "--subjects", "list.txt"],
    stdout=subprocess.PIPE,
)
try:
    assert server.stdout.readline().startswith(b"listening")
    play()
    server.terminate()
    assert server.wait(10) == 0
finally:
    server.kill()
