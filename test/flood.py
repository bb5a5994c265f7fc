#!/usr/bin/env python3
"""Fills a real node to its limits, with a client that's written from README.md's layout."""
import hashlib
import os
import random
import socket
import struct
import subprocess
import time

NODE = ("127.0.0.1", int(os.environ["PORT"]))
LOOKUP, LISTED, REGISTER, REGISTERED, TICKET = 1, 2, 3, 4, 5
HOUR_US = 3600 * 10**6


def source(n):
    client = socket.socket(socket.AF_INET, socket.SOCK_DGRAM)
    client.bind((f"127.2.{n // 250}.{n % 250 + 1}", 0))
    client.settimeout(30)
    return client


def request(kind, topic):
    header = b"TAR1" + struct.pack(">BQ", kind, 7)
    return (header + hashlib.sha256(topic.encode()).digest()).ljust(320, b"\0")


def ask(client, kind, topic):
    """Returns the reply's kind and body."""
    client.sendto(request(kind, topic), NODE)
    reply = client.recv(2000)
    assert len(reply) <= 320 and reply[:4] == b"TAR1" and reply[5:13] == struct.pack(">Q", 7)
    return reply[4], reply[13:]


def expect_ticket(client, topic):
    kind, body = ask(client, REGISTER, topic)
    assert kind == TICKET and 0 < int.from_bytes(body, "big") <= HOUR_US


def fill_windows():
    """10,000 sources fill the table of windows, and more can't reset the first one's."""
    with source(0) as first:
        for _ in range(11):
            assert ask(first, REGISTER, "chat")[0] == REGISTERED
        for n in range(1, 12_000):
            with source(n) as client:
                assert ask(client, REGISTER, "chat")[0] == (REGISTERED if n < 10_000 else TICKET)
        expect_ticket(first, "chat")


def fill_advertisements():
    """The node takes 100,000 registrations in all, and evicts none for more."""
    for n in range(100_000 - 10_010):
        with source(1 + n % 9_999) as client:
            assert ask(client, REGISTER, f"topic {n}")[0] == REGISTERED
    with source(9_999) as client:
        expect_ticket(client, "one more")
        kind, body = ask(client, LOOKUP, "topic 0")
        assert (kind, body[0], body[13:17]) == (LISTED, 1, bytes([127, 2, 0, 2]))


def send_noise():
    rng = random.Random(1)
    with source(0) as noisy, source(1) as client:
        for n in range(20_000):
            header = b"TAR1" + bytes([rng.randrange(8)])
            noisy.sendto(header + rng.randbytes(rng.choice([0, 9, 16, 35, 315, 316, 9000])), NODE)
            if n % 10 == 0:
                kind, body = ask(client, LOOKUP, "chat")
                assert (kind, body[0], len(body)) == (LISTED, 16, 1 + 16 * 18)


flags = [f"--listen=127.0.0.1:{NODE[1]}", "--window=1h", "--per-window=11", "--ad-lifetime=1h"]
node = subprocess.Popen([os.environ["PROGRAM"], *flags], stderr=subprocess.PIPE)
try:
    assert b"listening" in node.stderr.readline()
    for step in [fill_windows, fill_advertisements, send_noise]:
        started = time.monotonic()
        step()
        print(f"{step.__name__}: {time.monotonic() - started:.1f} s")
finally:
    node.terminate()
assert node.wait() == 0
