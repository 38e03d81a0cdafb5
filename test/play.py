#!/usr/bin/env python3
"""Plays a whole round of ten against the built server, over real sockets, with the longest list."""
import os
import socket
import subprocess

PORT = int(os.environ["PORT"])


class Player:
    def __init__(self, name):
        self.name = name
        self.socket = socket.create_connection(("127.0.0.1", PORT), timeout=30)
        self.lines = self.socket.makefile(encoding="utf-8")
        self.say(name)

    def say(self, line):
        self.socket.sendall(line.encode() + b"\r\n")

    def until(self, words):
        """Returns the next line that has the words."""
        for line in self.lines:
            if words in line:
                return line.rstrip("\n")
        raise AssertionError(f"{self.name} never heard {words}")

    def listed(self, label):
        return self.until(label).removeprefix(label).split(", ")

    def picture(self, title):
        self.until(f"The picture {title}:")
        return [self.until("|") for _ in range(24)]


def play():
    players = {}
    for number in range(10):
        players[f"p{number}"] = Player(f"p{number}")
        players[f"p{number}"].until("Welcome")
    Player("late").until("the party is full")

    players["p0"].say("start")
    painters = [players[name] for name in players["p0"].listed("Painters: ")]
    guessers = [players[name] for name in players["p0"].listed("Guessers: ")]
    [subject] = painters[0].listed("The secret subject is: ")

    # One guesser asks for megabytes of pictures and reads none of them, which holds nobody up.
    flooder = guessers.pop()
    flooder.say("look\n" * 10_000)

    # The painters say as much as they may, in the longest lines, and the last ten are kept.
    plan = []
    for painter in painters:
        texts = [str(number) * 252 for number in range(6)]
        painter.say("\n".join(f"say {text}" for text in texts))
        painter.until("Not so fast.")
        plan += [f"{painter.name} says to the painters: {text}" for text in texts[:5]]
        painter.say("ready")

    # Each painter fills their patch a row at a time, in alternate inks. They begin each turn by
    # ruining it with three strokes, and taking those back.
    for turn in range(3):
        for painter in painters:
            painter.until("Your turn")
            painter.say("\n".join(["dark box a1 l12"] * 3 + ["undo"] * 4))
            painter.until("Nothing to undo.")
            for row in range(4 * turn + 1, 4 * turn + 5):
                painter.say(f"{'dark' if row % 2 else 'light'} a{row} l{row}")

    for guesser in guessers:
        guesser.until("Brushes down!")
        guesser.say("look")
        assert guesser.picture("from the street") == ["|" + "#" * 72 + "|"] * 24
        guesser.say("guess " + "x" * 250)
        guesser.until("No. You have 9 points left.")
        guesser.say("guess " + subject.upper())
        guesser.until("Yes!")

    flooder.lines.close()
    flooder.socket.close()
    stripes = ["|" + "@" * 72 + "|", "|" + "=" * 72 + "|"] * 12
    for player in painters + guessers:
        assert player.picture("with your nose on the canvas") == stripes
        player.until(f"12  {guessers[0].name} (+12)")
        player.say("recap")
        assert [player.until("says to the painters") for _ in range(10)] == plan[-10:]


def command(subjects, *options):
    return [os.environ["PROGRAM"], "--listen", f"127.0.0.1:{PORT}", "--subjects", subjects, *options]


with open("faulty.txt", "w") as file:
    file.write("cat\ndog,,pup\n")
refused = subprocess.run(command("faulty.txt"), capture_output=True, timeout=30)
assert refused.returncode == 2 and b"line 2" in refused.stderr, refused

with open("twice.txt", "w", encoding="utf-8") as file:
    file.write("bird's nest\nbird’s nest\n")
refused = subprocess.run(command("twice.txt"), capture_output=True, timeout=30)
assert refused.returncode == 2, refused
assert b"line 2 of the subjects has the same subject as an earlier line" in refused.stderr, refused

with open("huge.txt", "w") as file:
    file.write("cat\n#".ljust(4 * 1024 * 1024 + 1))
refused = subprocess.run(command("huge.txt"), capture_output=True, timeout=30)
assert refused.returncode == 2 and b"larger than 4 MiB" in refused.stderr, refused

with open("longest.txt", "w") as file:
    file.writelines(f"thing {number:04}" + ",a" * 120 + "\n" for number in range(10_000))
for time in ["500ms", "999ms"]:
    options = command("longest.txt", "--plan-time", time)
    refused = subprocess.run(options, capture_output=True, timeout=30)
    assert refused.returncode == 2 and b"must be 0s or at least 1s" in refused.stderr, refused

server = subprocess.Popen(command("longest.txt"), stdout=subprocess.PIPE)
try:
    assert server.stdout.readline().startswith(b"listening")
    play()
    server.terminate()
    assert server.wait(10) == 0
finally:
    server.kill()
