#!/usr/bin/env python3
"""Runs a network of nodes on Linux's loopback addresses, and prints how their searches went.

Any other options, such as --min-radius 252, are passed to every node.
"""
import argparse
import contextlib
import hashlib
import json
import pathlib
import signal
import statistics
import subprocess
import tempfile
import time

PATIENCE = 30

# Nodes start searching this many seconds apart, so that their searches don't slow each other.
SEARCH_GAP = 0.002

held_signals = []


@contextlib.contextmanager
def holding_signals():
    """Holds SIGINT, SIGTERM and SIGHUP until the block ends, and then ends the script by the first.

    One that took effect at once could come as a node was being started, or cut the stopping short.
    A signal that's ignored, as under nohup, stays so.
    """
    handlers = {}
    for number in [signal.SIGINT, signal.SIGTERM, signal.SIGHUP]:
        if signal.getsignal(number) != signal.SIG_IGN:
            handlers[number] = signal.signal(number, lambda held, _: held_signals.append(held))
    try:
        yield
    finally:
        for number, handler in handlers.items():
            signal.signal(number, handler)
        if held_signals:
            signal.signal(held_signals[0], signal.SIG_DFL)
            signal.raise_signal(held_signals[0])


def exit_if_signaled():
    if held_signals:
        raise SystemExit(1)


def pause(seconds):
    end = time.monotonic() + seconds
    while (left := end - time.monotonic()) > 0:
        exit_if_signaled()
        time.sleep(min(left, 0.05))


def host_of(n):
    return f"127.1.{n // 250}.{n % 250 + 1}"


def distance_from_topic(address):
    node, topic = (hashlib.sha256(name.encode()).digest() for name in [address, "chat"])
    return int.from_bytes(node, "big") ^ int.from_bytes(topic, "big")


class Node:
    """A running node, which doesn't search until its input is closed."""

    def __init__(self, program, address, peers, flags, folder):
        self.address = address
        self.output = pathlib.Path(folder, address)
        self.topics = advertised_topics(flags)
        command = [program, f"--listen={address}", "--hold-searches", *peers, *flags]
        with self.output.open("wb") as log:
            self.process = subprocess.Popen(command, stdin=subprocess.PIPE, stdout=log, stderr=log)

    def reports(self):
        *lines, _unfinished = self.output.read_bytes().split(b"\n")
        return [json.loads(line) for line in lines if line.startswith(b"{")]

    def is_listening(self):
        return b"listening on" in self.output.read_bytes()

    def has_registered(self):
        return self.topics <= {each.get("advertise") for each in self.reports()}

    def failure(self, what):
        return SystemExit(f"{self.address} {what}:\n{self.output.read_text(errors='replace')}")


def advertised_topics(flags):
    parser = argparse.ArgumentParser(add_help=False, allow_abbrev=False)
    parser.add_argument("--advertise", action="append", default=[])
    return set(parser.parse_known_args(flags)[0].advertise)


def wait_for(nodes, is_ready, what, patience):
    """Fails if one of the nodes has exited, or takes over `patience` seconds."""
    for node in nodes:
        deadline = time.monotonic() + patience
        while node.process.poll() is None and not is_ready(node):
            if time.monotonic() > deadline:
                raise node.failure(f"didn't {what} in {patience:g} s, so the network isn't ready")
            pause(0.001)

    # A node may have exited during the wait for another.
    for node in nodes:
        if node.process.poll() is not None:
            raise node.failure(f"exited with {node.process.returncode}, so the network isn't ready")


def stop(processes, patience):
    """Kills any that hasn't ended `patience` seconds after SIGTERM."""
    for process in processes:
        process.terminate()
    deadline = time.monotonic() + patience
    for process in processes:
        try:
            process.wait(deadline - time.monotonic())
        except subprocess.TimeoutExpired:
            process.kill()
            process.wait()


def run(program, nodes, advertisers, seconds, port, flags, patience=PATIENCE):
    """Every node searches for one topic, which the first few advertise.

    Returns a list of each node's reports, by its address.
    """
    addresses = [f"{host_of(n)}:{port}" for n in range(nodes)]
    peers = [f"--peer={address}" for address in addresses]
    started = {}

    def start(group, roles):
        for address in group:
            exit_if_signaled()
            started[address] = Node(program, address, peers, [*roles, *flags], folder)
        wait_for([started[address] for address in group], Node.is_listening, "listen", patience)

    with holding_signals(), tempfile.TemporaryDirectory() as folder:
        try:
            start(addresses[advertisers:], ["--search=chat"])

            # An advertiser registers as it starts, at the nearest nodes, which may advertise too.
            for address in sorted(addresses[:advertisers], key=distance_from_topic):
                start([address], ["--search=chat", "--advertise=chat"])
            wait_for(started.values(), Node.has_registered, "finish registering", patience)

            for node in started.values():
                node.process.stdin.close()
                pause(SEARCH_GAP)
            pause(seconds)
        finally:
            stop([node.process for node in started.values()], patience)

        for node in started.values():
            if node.process.returncode != 0:
                raise node.failure(f"exited with {node.process.returncode}")
        return {address: started[address].reports() for address in addresses}


def median_of(row, field):
    """The median of the searches that have this field."""
    times = [each[field] for each in row if field in each]
    return round(statistics.median(times)) if times else "-"


def want_columns(row):
    found = statistics.mean(len(each["advertisers"]) for each in row)
    endings = [each["ended"] for each in row]
    enough, everyone, partial = map(endings.count, ["enough", "all", "partial"])
    return f" {found:17.1f} {median_of(row, 'enough_us'):>17} {enough:7} {everyone:6} {partial:8}"


def summarize(reports):
    """Prints a row for the nodes' first searches, one for their second, and so on."""
    searches = [[each for each in lines if "search" in each] for lines in reports.values()]
    has_want = any("ended" in each for own in searches for each in own)
    more = "  mean advertisers  median enough us  enough    all  partial" if has_want else ""
    print(f"search  nodes  found  median us  mean asked  mean radius{more}")
    for n in range(max(map(len, searches))):
        row = [own[n] for own in searches if n < len(own)]
        found = sum(1 for each in row if each["advertisers"])
        median = median_of(row, "first_found_us")
        asked = statistics.mean(each["asked"] for each in row)
        radius = statistics.mean(each["radius"] for each in row)
        more = want_columns(row) if has_want else ""
        print(f"{n + 1:6} {len(row):6} {found:6} {median:>10} {asked:11.1f} {radius:12.1f}{more}")

    rounds = [each for lines in reports.values() for each in lines if "advertise" in each]
    for outcome in ["accepted", "throttled", "silent"]:
        print(f"registrations {outcome}: {sum(each[outcome] for each in rounds)}")


if __name__ == "__main__":
    parser = argparse.ArgumentParser(description=__doc__, allow_abbrev=False)
    parser.add_argument("program")
    parser.add_argument("--nodes", type=int, default=300)
    parser.add_argument("--advertisers", type=int, default=30)
    parser.add_argument("--seconds", type=float, default=30)
    parser.add_argument("--port", type=int, default=9000)
    parser.add_argument(
        "--patience", type=float, default=PATIENCE, help="seconds to wait for any one node"
    )
    options, flags = parser.parse_known_args()
    summarize(run(**vars(options), flags=flags))
