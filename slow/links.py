#!/usr/bin/env python3
"""Tries bad links against the built server, on the real clock. It needs Linux, and takes under four
minutes. Run it from the project's top, after `stet build`."""
import ctypes
import socket
import struct
import sys
import threading
import time
from concurrent.futures import ThreadPoolExecutor
from pathlib import Path

sys.path.insert(0, str(Path(__file__).resolve().parent.parent / "test"))
from harness import serving

SO_ATTACH_FILTER, SO_DETACH_FILTER = 26, 27

# Loopback's own buffers are far larger than a slow network's.
SMALL_BUFFERS = [
    (socket.IPPROTO_TCP, socket.TCP_MAXSEG, 536),
    (socket.SOL_SOCKET, socket.SO_RCVBUF, 4096),
]


class Reader:
    """A seated player who reads all the time, at a steady speed."""

    def __init__(self, server, name, bytes_per_second=125_000, has_small_buffers=True):
        self.player = server.seat(name, SMALL_BUFFERS if has_small_buffers else [])
        self.player.socket.settimeout(None)
        self.heard = bytearray()
        self.bytes_per_second = bytes_per_second
        threading.Thread(target=self.read, daemon=True).start()

    def read(self):
        try:
            while chunk := self.player.stream.read1(self.bytes_per_second // 10):
                self.heard += chunk
                time.sleep(len(chunk) / self.bytes_per_second)
        except ConnectionResetError:
            pass

    def send(self, text):
        self.player.send(text)

    def hears(self, text, seconds=5):
        deadline = time.monotonic() + seconds
        while text.encode() not in self.heard and time.monotonic() < deadline:
            time.sleep(0.1)
        return text.encode() in self.heard

    def lose_link(self):
        """Drops every packet that comes to this socket, so the server gets no FIN or reset."""
        time.sleep(1)
        drop = ctypes.create_string_buffer(struct.pack("HBBI", 6, 0, 0, 0))
        program = struct.pack("HP", 1, ctypes.addressof(drop))
        self.player.socket.setsockopt(socket.SOL_SOCKET, SO_ATTACH_FILTER, program)

    def regain_link(self):
        self.player.socket.setsockopt(socket.SOL_SOCKET, SO_DETACH_FILTER, 0)


def chatter(crowd, burst_count):
    for _ in range(burst_count):
        for reader in crowd:
            reader.send(f"say {'x' * 250}\n" * 5)
        time.sleep(5.1)


def expect_ed_to_leave(server, crowd, since):
    assert crowd[0].hears("ed left.", since + 90 - time.monotonic()), "ed kept his seat"
    assert time.monotonic() - since >= 60, "ed left too soon"
    assert all(reader.hears("ed left.") for reader in crowd)
    server.seat("ed")


def expect_ed_to_stay(crowd, seconds):
    assert not crowd[0].hears("ed left.", seconds), "ed lost his seat"
    crowd[0].send("who\n")
    assert crowd[0].hears("0  ed\n")


def dead_link(server, crowd):
    ed = Reader(server, "ed")
    ed.lose_link()
    since = time.monotonic()
    for pause in [0] + [10] * 5:
        time.sleep(pause)
        crowd[0].send("say hi\n")
    expect_ed_to_leave(server, crowd, since)


def dead_link_until_a_send_is_stuck(server, crowd):
    ed = Reader(server, "ed")
    ed.lose_link()
    since = time.monotonic()
    crowd[0].send("say hi\n")
    time.sleep(23)
    chatter(crowd, 7)
    expect_ed_to_leave(server, crowd, since)


def link_that_comes_back(server, crowd):
    ed = Reader(server, "ed")
    ed.lose_link()
    for number in range(2):
        crowd[0].send(f"say hi {number}\n")
        time.sleep(10)
    ed.regain_link()
    expect_ed_to_stay(crowd, 180)
    assert ed.hears("p0 says: hi 0\np0 says: hi 1\n")


def backlog_behind_a_long_line(server, crowd):
    ed = Reader(server, "ed")
    ed.send("x" * 300)
    time.sleep(1)
    since = time.monotonic()
    chatter(crowd, 7)
    expect_ed_to_leave(server, crowd, since)


def backlog_behind_a_long_reply(server, crowd):
    ed = Reader(server, "ed", bytes_per_second=5000, has_small_buffers=False)
    since = time.monotonic()
    ed.send("help\n" * 12_000)
    chatter(crowd, 7)
    expect_ed_to_leave(server, crowd, since)


def backlog_in_the_systems_buffer(server, crowd):
    ed = Reader(server, "ed", bytes_per_second=5000, has_small_buffers=False)
    since = time.monotonic()
    ed.send("help\n" * 1500)
    expect_ed_to_leave(server, crowd, since)


def long_reply_to_a_quick_reader(server, crowd):
    ed = Reader(server, "ed", has_small_buffers=False)
    ed.send("help\n" * 12_000 + "who\n")
    chatter(crowd, 20)
    assert ed.hears("Scores:", 60)
    expect_ed_to_stay(crowd, 60)


def passes(case):
    try:
        with serving() as server:
            case(server, [Reader(server, f"p{number}") for number in range(9)])
    except AssertionError as failure:
        print(f"{case.__name__}: FAILED: {failure}")
        return False
    print(f"{case.__name__}: passed")
    return True


CASES = [
    dead_link,
    dead_link_until_a_send_is_stuck,
    link_that_comes_back,
    backlog_behind_a_long_line,
    backlog_behind_a_long_reply,
    backlog_in_the_systems_buffer,
    long_reply_to_a_quick_reader,
]
with ThreadPoolExecutor(len(CASES)) as pool:
    raise SystemExit(0 if all(list(pool.map(passes, CASES))) else 1)
