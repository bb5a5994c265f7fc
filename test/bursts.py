#!/usr/bin/env python3
"""A real node with thousands of topics counts no peer that answers at once as silent."""
import json
import os
import random
import subprocess
import tempfile
import time

PORT = os.environ["PORT"]
NODE = f"127.6.1.1:{PORT}"
PEERS = [f"127.6.0.{n + 1}:{PORT}" for n in range(8)]
nodes = []


def start(address, flags, output=None):
    command = [os.environ["PROGRAM"], f"--listen={address}", "--per-window=100000", *flags]
    nodes.append(subprocess.Popen(command, stdout=output, stderr=subprocess.PIPE))
    assert b"listening" in nodes[-1].stderr.readline()


def first_reports(peers, roles, topics, flags):
    """Runs the node among new peers, and returns its first line for each role and topic."""
    flags = [*flags, *(f"--{role}=t{n}" for role in roles for n in range(topics))]
    reports = {}
    with tempfile.NamedTemporaryFile() as output, open(output.name, "rb") as lines:
        try:
            for peer in set(peers) - {NODE}:
                start(peer, [])
            start(NODE, [*flags, *(f"--peer={peer}" for peer in peers)], output)
            deadline, unfinished = time.monotonic() + 60, b""
            while len(reports) < len(roles) * topics:
                assert time.monotonic() < deadline, f"only {len(reports)} lines came"
                time.sleep(0.05)
                *whole, unfinished = (unfinished + lines.read()).split(b"\n")
                for report in map(json.loads, whole):
                    reports.setdefault((report.get("advertise"), report.get("search")), report)
        finally:
            for node in nodes:
                node.terminate()
            codes = [node.wait() for node in nodes]
            nodes.clear()
    assert not any(codes)
    return reports.values()


def expect_all_heard(peers, roles, topics, flags):
    reports = first_reports(peers, roles, topics, flags)
    silent = sum(each["silent"] for each in reports)
    assert silent == 0, f"{silent} silent, with {len(peers)} peers, {topics} to {roles}, {flags}"
    for each in reports:
        answered = each["accepted"] if "advertise" in each else each["asked"]
        assert (answered, each["throttled"]) == (len(peers), 0), each


expect_all_heard(PEERS, ["advertise"], 10_000, [])

rng = random.Random(PORT)
for roles in [["advertise"], ["search"], ["advertise", "search"]]:
    searching = ["--min-radius=256", f"--search-pause={rng.randint(1, 500)}ms"]

    # With so long a timeout, a peer is only silent if a datagram is lost.
    peers = rng.sample([*PEERS, NODE], rng.randint(1, 8))
    expect_all_heard(peers, roles, rng.randint(3000, 10_000), [*searching, "--timeout=10s"])

    # However busy the machine is, a node's own replies are never late. They can only go unread.
    timeout = f"--timeout={rng.choice([1, 2, 3, 20])}ms"
    expect_all_heard([NODE], roles, rng.randint(3000, 10_000), [*searching, timeout])
