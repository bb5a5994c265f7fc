#!/usr/bin/env python3
"""A real node holds 100,000 advertisers of one topic, and another searches it for them all."""
import hashlib
import json
import os
import random
import socket
import subprocess
import time

PORT = int(os.environ["PORT"])
HOLDER, SEARCHER = "127.4.0.1", "127.4.0.2"
LOOKUP, LISTED, REGISTER, REGISTERED, PAGE = 1, 2, 3, 4, 6
CHAT = hashlib.sha256(b"chat").digest()
advertisers = [
    (f"127.{5 + n // 62_500}.{n // 250 % 250}.{n % 250 + 1}", PORT) for n in range(100_000)
]
nodes = []


def start(host, flags):
    command = [os.environ["PROGRAM"], f"--listen={host}:{PORT}", *flags]
    nodes.append(subprocess.Popen(command, stdout=subprocess.PIPE, stderr=subprocess.PIPE))
    assert b"listening" in nodes[-1].stderr.readline()
    return nodes[-1]


def stop(node):
    if node.returncode is None:
        node.terminate()
        node.communicate()


def client_at(address):
    client = socket.socket(socket.AF_INET, socket.SOCK_DGRAM)
    client.bind(address)
    client.settimeout(30)
    return client


def ask(client, kind, position=b""):
    """Returns the reply's kind and body."""
    request = b"TAR1" + bytes([kind]) + bytes(8) + CHAT + position
    client.sendto(request.ljust(320, b"\0"), (HOLDER, PORT))
    reply = client.recv(2000)
    return reply[4], reply[13:]


def written(address):
    return bytes(10) + b"\xff\xff" + socket.inet_aton(address[0]) + address[1].to_bytes(2, "big")


def register_all():
    for address in random.Random(1).sample(advertisers, len(advertisers)):
        with client_at(address) as client:
            assert ask(client, REGISTER)[0] == REGISTERED


def compare_costs():
    """A page from anywhere is right, and takes about as long as a lookup."""
    times = {LOOKUP: [], PAGE: []}
    with client_at(("127.4.0.3", 0)) as client:
        for at in range(0, len(advertisers), 37):
            for kind in times:
                position = written(advertisers[at])
                started = time.perf_counter()
                reply = ask(client, kind, position)
                times[kind].append(time.perf_counter() - started)
            page = advertisers[at + 1 : at + 17]
            assert reply == (LISTED, bytes([len(page)]) + b"".join(map(written, page)))

    lookup, page = (sorted(each)[len(each) // 10] for each in times.values())
    print(f"lookup: {lookup * 1e6:.0f} us, page: {page * 1e6:.0f} us")
    assert page < 3 * lookup


def search(*more):
    """Returns a new node's first search, and the advertisers that it found."""
    flags = [f"--peer={HOLDER}:{PORT}", "--search=chat", "--search-pause=100ms", "--want=100000"]
    searcher = start(SEARCHER, [*flags, *more])
    report = json.loads(searcher.stdout.readline())
    stop(searcher)
    found = report.pop("advertisers")
    print(report)
    return report, found


def find_all(*more):
    report, found = search(*more)
    assert sorted(found) == sorted(f"{host}:{port}" for host, port in advertisers)
    assert report["ended"] == "enough" and report["pages"] <= 6250
    assert report["enough_us"] < 5_000_000


def run_out_of_time():
    """No machine gets through 6,250 round trips in 1 ms."""
    report, found = search("--read-time=1ms")
    assert report["ended"] == "partial" and 1 <= report["pages"] < 6250
    assert report["throttled"] == report["silent"] == 0
    read = {f"{host}:{port}" for host, port in advertisers[: 16 * report["pages"]]}
    assert read <= set(found) and len(found) <= len(read) + 16


try:
    start(HOLDER, ["--max-sources=100000", "--ad-lifetime=1h"])
    register_all()
    compare_costs()
    find_all()
    find_all("--read-time=24h")
    run_out_of_time()
finally:
    for node in nodes:
        stop(node)
assert all(node.returncode == 0 for node in nodes)
