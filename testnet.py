#!/usr/bin/env python3
"""Runs a network of nodes on Linux's loopback addresses, and prints how their searches went.

Any other options, such as --min-radius 252, are passed to every node.
"""
import argparse
import hashlib
import json
import os
import statistics
import subprocess
import tempfile
import time


def distance_from_topic(address):
    node, topic = (hashlib.sha256(name.encode()).digest() for name in [address, "chat"])
    return int.from_bytes(node, "big") ^ int.from_bytes(topic, "big")


def wait_until_listening(process, output):
    """Also returns if the node has exited, which is reported at the end."""
    while process.poll() is None and b"listening" not in os.pread(output.fileno(), 4096, 0):
        time.sleep(0.001)


def run(program, nodes, advertisers, seconds, port, flags):
    """Every node searches for one topic, which the first few advertise.

    Returns a list of each node's reports, by its address.
    """
    addresses = [f"127.1.{n // 250}.{n % 250 + 1}:{port}" for n in range(nodes)]
    peers = [f"--peer={address}" for address in addresses]
    started = {}

    def start(group, roles):
        for address in group:
            output = tempfile.TemporaryFile()
            command = [program, f"--listen={address}", *peers, *roles, *flags]
            started[address] = subprocess.Popen(command, stdout=output, stderr=output), output
        for address in group:
            wait_until_listening(*started[address])

    try:
        start(addresses[advertisers:], ["--search=chat"])

        # An advertiser registers as it starts, at the nearest nodes, which may be advertisers too.
        for address in sorted(addresses[:advertisers], key=distance_from_topic):
            start([address], ["--search=chat", "--advertise=chat"])
        time.sleep(seconds)
    finally:
        for process, _ in started.values():
            process.terminate()
        for process, _ in started.values():
            process.wait()

    reports = {}
    for address in addresses:
        process, output = started[address]
        output.seek(0)
        text = output.read().decode()
        if process.returncode != 0:
            raise SystemExit(f"{address} exited with {process.returncode}:\n{text}")
        reports[address] = [json.loads(line) for line in text.splitlines() if line.startswith("{")]
    return reports


def summarize(reports):
    """Prints a row for the nodes' first searches, one for their second, and so on."""
    searches = [[each for each in lines if "search" in each] for lines in reports.values()]
    print("search  nodes  found  median us  mean asked  mean radius")
    for n in range(max(map(len, searches))):
        row = [own[n] for own in searches if n < len(own)]
        times = [each["first_found_us"] for each in row if each["advertisers"]]
        median = round(statistics.median(times)) if times else "-"
        asked = statistics.mean(each["asked"] for each in row)
        radius = statistics.mean(each["radius"] for each in row)
        print(f"{n + 1:6} {len(row):6} {len(times):6} {median:>10} {asked:11.1f} {radius:12.1f}")

    rounds = [each for lines in reports.values() for each in lines if "advertise" in each]
    for outcome in ["accepted", "throttled", "silent"]:
        print(f"registrations {outcome}: {sum(each[outcome] for each in rounds)}")


if __name__ == "__main__":
    parser = argparse.ArgumentParser(description=__doc__, allow_abbrev=False)
    parser.add_argument("program")
    parser.add_argument("--nodes", type=int, default=300)
    parser.add_argument("--advertisers", type=int, default=30)
    parser.add_argument("--seconds", type=float, default=30)
    parser.add_argument("--port", type=int, default=9000)
    options, flags = parser.parse_known_args()
    summarize(run(**vars(options), flags=flags))
