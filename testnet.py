#!/usr/bin/env python3
"""Runs a network of nodes on Linux's loopback addresses, and prints how their searches went.

Any other options, such as --min-radius 252, are passed to every node.
"""
import argparse
import hashlib
import json
import os
import statistics
import subprocess
import tempfile
import time


def distance_from_topic(address):
    node, topic = (hashlib.sha256(name.encode()).digest() for name in [address, "chat"])
    return int.from_bytes(node, "big") ^ int.from_bytes(topic, "big")


def wait_until_listening(process, output):
    """Also returns if the node has exited, which is reported at the end."""
    while process.poll() is None and b"listening" not in os.pread(output.fileno(), 4096, 0):
        time.sleep(0.001)


def run(program, nodes, advertisers, seconds, port, flags):
    """Every node searches for one topic, which the first few advertise.

    Returns a list of each node's reports, by its address.
    """
    addresses = [f"127.1.{n // 250}.{n % 250 + 1}:{port}" for n in range(nodes)]
    peers = [f"--peer={address}" for address in addresses]
    started = {}

    def start(group, roles):
        for address in group:
            output = tempfile.TemporaryFile()
            command = [program, f"--listen={address}", *peers, *roles, *flags]
            started[address] = subprocess.Popen(command, stdout=output, stderr=output), output
        for address in group:
            wait_until_listening(*started[address])

    try:
        start(addresses[advertisers:], ["--search=chat"])

        # An advertiser registers as it starts, at the nearest nodes, which may be advertisers too.
        for address in sorted(addresses[:advertisers], key=distance_from_topic):
            start([address], ["--search=chat", "--advertise=chat"])
        time.sleep(seconds)
    finally:
        for process, _ in started.values():
            process.terminate()
        for process, _ in started.values():
            process.wait()

    reports = {}
    for address in addresses:
        process, output = started[address]
        output.seek(0)
        text = output.read().decode()
        if process.returncode != 0:
            raise SystemExit(f"{address} exited with {process.returncode}:\n{text}")
        reports[address] = [json.loads(line) for line in text.splitlines() if line.startswith("{")]
    return reports


def median_of(row, field):
    """The median of the searches that have this field."""
    times = [each[field] for each in row if field in each]
    return round(statistics.median(times)) if times else "-"


def want_columns(row):
    found = statistics.mean(len(each["advertisers"]) for each in row)
    endings = [each["ended"] for each in row]
    enough, everyone, partial = map(endings.count, ["enough", "all", "partial"])
    return f" {found:17.1f} {median_of(row, 'enough_us'):>17} {enough:7} {everyone:6} {partial:8}"


def summarize(reports):
    """Prints a row for the nodes' first searches, one for their second, and so on."""
    searches = [[each for each in lines if "search" in each] for lines in reports.values()]
    has_want = any("ended" in each for own in searches for each in own)
    more = "  mean advertisers  median enough us  enough    all  partial" if has_want else ""
    print(f"search  nodes  found  median us  mean asked  mean radius{more}")
    for n in range(max(map(len, searches))):
        row = [own[n] for own in searches if n < len(own)]
        found = sum(1 for each in row if each["advertisers"])
        median = median_of(row, "first_found_us")
        asked = statistics.mean(each["asked"] for each in row)
        radius = statistics.mean(each["radius"] for each in row)
        more = want_columns(row) if has_want else ""
        print(f"{n + 1:6} {len(row):6} {found:6} {median:>10} {asked:11.1f} {radius:12.1f}{more}")

    rounds = [each for lines in reports.values() for each in lines if "advertise" in each]
    for outcome in ["accepted", "throttled", "silent"]:
        print(f"registrations {outcome}: {sum(each[outcome] for each in rounds)}")


if __name__ == "__main__":
    parser = argparse.ArgumentParser(description=__doc__, allow_abbrev=False)
    parser.add_argument("program")
    parser.add_argument("--nodes", type=int, default=300)
    parser.add_argument("--advertisers", type=int, default=30)
    parser.add_argument("--seconds", type=float, default=30)
    parser.add_argument("--port", type=int, default=9000)
    options, flags = parser.parse_known_args()
    summarize(run(**vars(options), flags=flags))
