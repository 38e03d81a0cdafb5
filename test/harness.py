"""Starts the built server and seats players, for the scripts here and in slow/."""
import os
import socket
import subprocess
import tempfile
from contextlib import contextmanager

PROGRAM = os.environ.get("PROGRAM", "tmp/main")


@contextmanager
def command_for(subjects, *options):
    """Gives the command for a server on any free port, whose list holds this text."""
    with tempfile.NamedTemporaryFile("w", encoding="utf-8") as file:
        file.write(subjects)
        file.flush()
        yield [PROGRAM, "--listen", "127.0.0.1:0", "--subjects", file.name, *options]


@contextmanager
def serving(subjects="house\n"):
    """Gives a server that's listening, and ends it afterward."""
    with command_for(subjects) as command:
        with subprocess.Popen(command, stdout=subprocess.PIPE) as process:
            try:
                yield Server(process)
            finally:
                process.kill()


class Server:
    def __init__(self, process):
        self.process = process
        line = process.stdout.readline()
        assert line.startswith(b"listening"), line
        self.port = int(line.split(b":")[-1])

    def ask_for_seat(self, name, socket_options=()):
        """Returns the new connection, and the first line of the answer to its name."""
        player = Player(self.port, name, socket_options)
        assert player.read_line() + player.read_line() == "STEP BACK TO SEE\nWhat's your name?\n"
        return player, player.read_line()

    def seat(self, name, socket_options=()):
        player, answer = self.ask_for_seat(name, socket_options)
        assert answer.startswith(f"Welcome, {name}!"), answer
        return player


class Player:
    """A connection that has sent its name. It reads only when it's asked to."""

    def __init__(self, port, name, socket_options):
        self.name = name
        self.socket = socket.socket()
        for option in socket_options:
            self.socket.setsockopt(*option)
        self.socket.settimeout(30)
        self.socket.connect(("127.0.0.1", port))
        self.stream = self.socket.makefile("rb")
        self.send(f"{name}\n")

    def send(self, text):
        self.socket.sendall(text.encode())

    def enter(self, line):
        """Sends a line with telnet's ending."""
        self.send(f"{line}\r\n")

    def read_line(self):
        """Returns an empty text once the server has closed the connection."""
        return self.stream.readline().decode()

    def until(self, words):
        """Returns the next line that has the words."""
        while line := self.read_line():
            if words in line:
                return line.rstrip("\n")
        raise AssertionError(f"{self.name} never heard {words}")

    def listed(self, label):
        """Returns the names on the next line that has the label."""
        return self.until(label).removeprefix(label).split(", ")

    def close(self):
        self.stream.close()
        self.socket.close()
