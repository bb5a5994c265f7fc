#!/usr/bin/env -S python3 -B
"""A real node holds 100,000 advertisers of one topic, and another searches it for them all."""
import random
import socket
import time

from harness import LISTED, LOOKUP, PAGE, PORT, REGISTER, REGISTERED
from harness import ask, client_at, first_reports, running

HOLDER, SEARCHER = "127.4.0.1", "127.4.0.2"
advertisers = [
    (f"127.{5 + n // 62_500}.{n // 250 % 250}.{n % 250 + 1}", PORT) for n in range(100_000)
]


def written(address):
    return bytes(10) + b"\xff\xff" + socket.inet_aton(address[0]) + address[1].to_bytes(2, "big")


def register_all():
    for address in random.Random(1).sample(advertisers, len(advertisers)):
        with client_at(*address) as client:
            assert ask(client, HOLDER, REGISTER, "chat")[0] == REGISTERED


def compare_costs():
    """A page from anywhere is right, and takes about as long as a lookup."""
    times = {LOOKUP: [], PAGE: []}
    with client_at("127.4.0.3") as client:
        for at in range(0, len(advertisers), 37):
            for kind in times:
                position = written(advertisers[at])
                started = time.perf_counter()
                reply = ask(client, HOLDER, kind, "chat", position)
                times[kind].append(time.perf_counter() - started)
            page = advertisers[at + 1 : at + 17]
            assert reply == (LISTED, bytes([len(page)]) + b"".join(map(written, page)))

    lookup, page = (sorted(each)[len(each) // 10] for each in times.values())
    print(f"lookup: {lookup * 1e6:.0f} us, page: {page * 1e6:.0f} us")
    assert page < 3 * lookup


def search(*more):
    """Returns a new node's first search, and the advertisers that it found."""
    flags = [f"--peer={HOLDER}:{PORT}", "--search=chat", "--search-pause=100ms", "--want=100000"]
    [report] = first_reports(SEARCHER, [*flags, *more], 1)
    found = report.pop("advertisers")
    print(report)
    return report, found


def find_all(*more):
    report, found = search(*more)
    assert sorted(found) == sorted(f"{host}:{port}" for host, port in advertisers)
    assert report["ended"] == "enough" and report["pages"] <= 6250
    assert report["enough_us"] < 5_000_000


def run_out_of_time():
    """No machine gets through 6,250 round trips in 1 ms."""
    report, found = search("--read-time=1ms")
    assert report["ended"] == "partial" and 1 <= report["pages"] < 6250
    assert report["throttled"] == report["silent"] == 0
    read = {f"{host}:{port}" for host, port in advertisers[: 16 * report["pages"]]}
    assert read <= set(found) and len(found) <= len(read) + 16


with running(HOLDER, ["--max-sources=100000", "--ad-lifetime=1h"]):
    register_all()
    compare_costs()
    find_all()
    find_all("--read-time=24h")
    run_out_of_time()
