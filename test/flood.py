#!/usr/bin/env -S python3 -B
"""Fills a real node to its limits."""
import random
import time

from harness import LISTED, LOOKUP, PORT, REGISTER, REGISTERED, TICKET, ask, client_at, running

NODE = "127.0.0.1"
HOUR_US = 3600 * 10**6


def source(n):
    return client_at(f"127.2.{n // 250}.{n % 250 + 1}")


def expect_ticket(client, topic):
    kind, body = ask(client, NODE, REGISTER, topic)
    assert kind == TICKET and 0 < int.from_bytes(body, "big") <= HOUR_US


def fill_windows():
    """10,000 sources fill the table of windows, and more can't reset the first one's."""
    with source(0) as first:
        for _ in range(11):
            assert ask(first, NODE, REGISTER, "chat")[0] == REGISTERED
        for n in range(1, 12_000):
            with source(n) as client:
                kind, _ = ask(client, NODE, REGISTER, "chat")
                assert kind == (REGISTERED if n < 10_000 else TICKET)
        expect_ticket(first, "chat")


def fill_advertisements():
    """The node takes 100,000 registrations in all, and evicts none for more."""
    for n in range(100_000 - 10_010):
        with source(1 + n % 9_999) as client:
            assert ask(client, NODE, REGISTER, f"topic {n}")[0] == REGISTERED
    with source(9_999) as client:
        expect_ticket(client, "one more")
        kind, body = ask(client, NODE, LOOKUP, "topic 0")
        assert (kind, body[0], body[13:17]) == (LISTED, 1, bytes([127, 2, 0, 2]))


def send_noise():
    rng = random.Random(1)
    with source(0) as noisy, source(1) as client:
        for n in range(20_000):
            header = b"TAR1" + bytes([rng.randrange(8)])
            noise = rng.randbytes(rng.choice([0, 9, 16, 35, 315, 316, 9000]))
            noisy.sendto(header + noise, (NODE, PORT))
            if n % 10 == 0:
                kind, body = ask(client, NODE, LOOKUP, "chat")
                assert (kind, body[0], len(body)) == (LISTED, 16, 1 + 16 * 18)


with running(NODE, ["--window=1h", "--per-window=11", "--ad-lifetime=1h"]):
    for step in [fill_windows, fill_advertisements, send_noise]:
        started = time.monotonic()
        step()
        print(f"{step.__name__}: {time.monotonic() - started:.1f} s")
