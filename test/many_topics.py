#!/usr/bin/env python3
"""One real node searches 100 others for 100 topics at once, and has to hear every reply."""
import json
import os
import subprocess

PORT = os.environ["PORT"]
addresses = [f"127.3.0.{n + 1}:{PORT}" for n in range(100)]
topics = [f"topic {n}" for n in range(100)]
advertiser, searcher = f"127.3.1.1:{PORT}", f"127.3.1.2:{PORT}"
nodes = []


def start(address, flags):
    command = [os.environ["PROGRAM"], f"--listen={address}", *flags]
    nodes.append(subprocess.Popen(command, stdout=subprocess.PIPE, stderr=subprocess.PIPE))
    assert b"listening" in nodes[-1].stderr.readline()
    return nodes[-1]


def first_reports(node, role):
    """Returns the first line that the node prints for each topic."""
    by_topic = {}
    while len(by_topic) < len(topics):
        report = json.loads(node.stdout.readline())
        by_topic.setdefault(report[role], report)
    return by_topic.values()


try:
    for address in addresses:
        start(address, ["--per-window=100", "--ad-lifetime=1h"])

    # With so long a timeout, a node only counts as silent if a datagram is lost.
    asking = [f"--peer={address}" for address in addresses] + ["--timeout=10s"]
    roles = [f"--advertise={topic}" for topic in topics]
    rounds = first_reports(start(advertiser, [*asking, *roles, "--copies=1"]), "advertise")
    assert all(each["accepted"] == 1 for each in rounds)

    roles = [f"--search={topic}" for topic in topics]
    node = start(searcher, [*asking, *roles, "--min-radius=256", "--search-pause=1s"])
    searches = first_reports(node, "search")
    missed = sum(each["advertisers"] != [advertiser] for each in searches)
    silent = sum(each["silent"] for each in searches)
    assert missed == silent == 0, f"{missed} searches missed, with {silent} replies lost"
    assert all(each["asked"] == 100 for each in searches)
finally:
    for node in nodes:
        node.terminate()
assert all(node.wait() == 0 for node in nodes)
