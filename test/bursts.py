#!/usr/bin/env -S python3 -B
"""A real node with many topics or many peers counts no peer that answers at once as silent."""
import random

from harness import PORT, address, first_reports, running_all

NODE, ADVERTISER = "127.6.1.1", "127.6.1.2"
PEERS = [f"127.6.0.{n + 1}" for n in range(100)]

# With so long a timeout, a peer is only silent if a datagram is lost.
LONG_TIMEOUT = "--timeout=10s"


def reports_among(peers, host, roles, topics, flags):
    """Returns the first line for each role and topic of a node with these peers."""
    flags = [*flags, *(f"--peer={address(peer)}" for peer in peers)]
    flags += [f"--{role}=t{n}" for role in roles for n in range(topics)]
    return first_reports(host, flags, len(roles) * topics)


def expect_all_heard(peers, roles, topics, flags):
    """Runs the node among new peers, which may include itself."""
    wide_window = "--per-window=100000"
    with running_all(set(peers) - {NODE}, [wide_window]):
        reports = reports_among(peers, NODE, roles, topics, [wide_window, *flags])
    silent = sum(each["silent"] for each in reports)
    assert silent == 0, f"{silent} silent, with {len(peers)} peers, {topics} to {roles}, {flags}"
    for each in reports:
        answered = each["accepted"] if "advertise" in each else each["asked"]
        assert (answered, each["throttled"]) == (len(peers), 0), each


def many_topics():
    """The node has thousands of topics, and up to eight peers."""
    expect_all_heard(PEERS[:8], ["advertise"], 10_000, [])

    rng = random.Random(PORT)
    for roles in [["advertise"], ["search"], ["advertise", "search"]]:
        searching = ["--min-radius=256", f"--search-pause={rng.randint(1, 500)}ms"]
        peers = rng.sample([*PEERS[:8], NODE], rng.randint(1, 8))
        expect_all_heard(peers, roles, rng.randint(3000, 10_000), [*searching, LONG_TIMEOUT])

        # However busy the machine is, a node's own replies are never late. They can only go unread.
        timeout = f"--timeout={rng.choice([1, 2, 3, 20])}ms"
        expect_all_heard([NODE], roles, rng.randint(3000, 10_000), [*searching, timeout])


def many_peers():
    """The node searches 100 peers for 100 topics at once, and each is held by just one of them."""
    with running_all(PEERS, ["--per-window=100", "--ad-lifetime=1h"]):
        rounds = reports_among(PEERS, ADVERTISER, ["advertise"], 100, ["--copies=1", LONG_TIMEOUT])
        assert all(each["accepted"] == 1 for each in rounds)

        searching = ["--min-radius=256", "--search-pause=1s", LONG_TIMEOUT]
        searches = reports_among(PEERS, NODE, ["search"], 100, searching)
    missed = sum(each["advertisers"] != [address(ADVERTISER)] for each in searches)
    silent = sum(each["silent"] for each in searches)
    assert missed == silent == 0, f"{missed} searches missed, with {silent} replies lost"
    assert all(each["asked"] == 100 for each in searches)


many_topics()
many_peers()
