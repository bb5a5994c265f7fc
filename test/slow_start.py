#!/usr/bin/env -S python3 -B
"""However slowly the test network starts, no search goes out until it's ready.

Every node also has this script as a peer, which sees when each lookup really goes out.
"""
import random
import subprocess
import threading
import time

from harness import LISTED, PORT, REGISTER, REGISTERED, client_at, program_with, testnet_command

NODES, ADVERTISERS = 20, 4


def watch(peer, delays, accepted, lookups):
    """Accepts each registration after the next delay, until it gets an empty datagram."""

    def reply(kind, serial, body, sender):
        if kind == REGISTERED:
            accepted.append(time.monotonic())
        peer.sendto(b"TAR1" + bytes([kind]) + serial + body, sender)

    replies = []
    while (received := peer.recvfrom(2000))[0]:
        request, sender = received
        if request[4] == REGISTER:
            delay, kind, body = delays.pop(), REGISTERED, (10**9).to_bytes(8, "big") + b"\0"
        else:
            lookups.setdefault(sender, time.monotonic())
            delay, kind, body = 0.1, LISTED, b"\0"
        replies.append(threading.Timer(delay, reply, [kind, request[5:13], body, sender]))
        replies[-1].start()
    for each in replies:
        each.join()


def run(steps, delays, flags):
    """Returns the run, when registrations were accepted, and when each node first searched."""
    accepted, lookups = [], {}
    command = testnet_command(program_with(steps), ["--seconds=1.5"])
    command += [f"--nodes={NODES}", f"--advertisers={ADVERTISERS}", f"--peer=127.0.0.1:{PORT}"]
    command += ["--copies=99", "--min-radius=256", "--timeout=2s", *flags]
    with client_at("127.0.0.1", PORT) as peer:
        watcher = threading.Thread(target=watch, args=(peer, delays, accepted, lookups))
        watcher.start()
        try:
            result = subprocess.run(command, capture_output=True, text=True, timeout=100)
        finally:
            peer.sendto(b"", peer.getsockname())
            watcher.join()
    return result, accepted, sorted(lookups.values())


def start_slowly(rng, pause, more_topics):
    """Some nodes are slow to listen, and registrations are slow to be accepted.

    Returns the time from the first node's first search to the last node's.
    """
    steps = {n: f"sleep {rng.uniform(0, 1.2):.3f}" for n in rng.sample(range(NODES), 3)}
    registrations = ADVERTISERS + NODES * len(more_topics)
    delays = [rng.uniform(0, 1) for _ in range(registrations)]
    result, accepted, lookups = run(steps, delays, [f"--search-pause={pause}", *more_topics])
    print(steps, pause, result.stdout[:200], result.stderr, sep="\n")
    assert result.returncode == 0 and len(accepted) == registrations

    # An advertiser's first round lasts until it's accepted here, and the last one starts last.
    early = sum(lookup < max(accepted) for lookup in lookups)
    assert early == 0, f"{early} nodes searched before the network was ready"

    # The start isn't part of --seconds, so every node has time to search.
    assert result.stdout.splitlines()[1].split()[:3] == ["1", str(NODES), str(NODES)]
    return lookups[-1] - lookups[0]


def fail_to_start(steps, flags, message):
    result, _, lookups = run(steps, [0] * ADVERTISERS, ["--search-pause=1ms", *flags])
    assert result.returncode != 0 and message in result.stderr, result
    assert not result.stdout and not lookups, result


rng = random.Random(PORT)
spans = [start_slowly(rng, pause, more_topics=[]) for pause in ["1ms", "400ms"]]
spans.append(start_slowly(rng, "50ms", more_topics=["--advertise=news"]))

# A busy machine can bunch up one run's lookups, by keeping this script from reading them.
assert max(spans) > 0.001 * NODES, f"the nodes all searched within {spans} s"

# The first node is an advertiser, and the tenth isn't.
fail_to_start({0: "exit 0"}, [], "exited with 0, so the network isn't ready")
fail_to_start({9: "(sleep 0.2; kill $$) & true", 0: "sleep 1"}, [], "so the network isn't ready")
fail_to_start({9: "exec sleep 60"}, ["--patience=3"], "didn't listen in 3 s")
stuck = 'set -- "$@" --peer=127.0.0.2:9 --timeout=1h'
fail_to_start({0: stuck}, ["--patience=3"], "didn't finish registering in 3 s")
