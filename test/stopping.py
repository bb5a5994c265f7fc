#!/usr/bin/env python3
"""No node outlives a run of the test network."""
import os
import random
import signal
import subprocess
import sys
import time
from signal import SIGHUP, SIGINT, SIGTERM

TESTNET = os.path.join(os.path.dirname(os.path.abspath(__file__)), "..", "testnet.py")
PROGRAM = os.environ["PROGRAM"]
SMALL = ["--nodes=20", "--advertisers=3"]

# A run would inherit it if this script ignored one of these.
for number in [SIGHUP, SIGINT, SIGTERM]:
    signal.signal(number, signal.default_int_handler)


def kill_group(group):
    """Returns whether any process was in it."""
    try:
        os.killpg(group, signal.SIGKILL)
    except ProcessLookupError:
        return False
    return True


def run(command, signals):
    """Sends each signal after its delay. Returns the run's exit code and table."""
    command = [sys.executable, TESTNET, *command, f"--port={os.environ['PORT']}"]
    network = subprocess.Popen(command, stdout=subprocess.PIPE, start_new_session=True)
    try:
        for delay, number in signals:
            time.sleep(delay)
            network.send_signal(number)
        table, _ = network.communicate(timeout=25)
    finally:
        has_strays = kill_group(network.pid)
    assert not has_strays, f"nodes outlived {command[2:]} with {signals}"
    return network.returncode, table


def expect_stop(command, signals):
    code, table = run([*command, "--seconds=30"], signals)
    assert code != 0 and not table, f"{command} with {signals} gave {code} and {table}"


def expect_table(command):
    code, table = run([*command, "--seconds=0"], [])
    assert code == 0 and table.startswith(b"search"), f"{command} gave {code} and {table}"


def script(name, body):
    with open(name, "w") as file:
        file.write(f"#!/bin/sh\n{body}\n")
    os.chmod(name, 0o755)
    return f"./{name}"


for number in [SIGTERM, SIGHUP]:
    expect_stop([PROGRAM, *SMALL], [(2, number)])
    expect_table([PROGRAM, *SMALL])
expect_stop([PROGRAM], [(0.3, SIGTERM)])
expect_table([PROGRAM])

# Any of the signals may come at any moment, and more may come while the nodes are being stopped.
rng = random.Random(os.environ["PORT"])
for _ in range(20):
    delays = [rng.uniform(0, 0.4), *(rng.uniform(0, 0.003) for _ in range(rng.randrange(4)))]
    signals = [(delay, rng.choice([SIGHUP, SIGINT, SIGTERM])) for delay in delays]
    expect_stop([PROGRAM, f"--nodes={rng.randint(30, 100)}"], signals)

# Nor does a node that won't stop outlive a run, whether that fails or is stopped.
stubborn = [script("stubborn", "trap '' TERM; exec sleep 60"), *SMALL, "--patience=1"]
expect_stop(stubborn, [])
expect_stop(stubborn, [(0.5, SIGINT), (0.3, SIGINT)])
expect_stop([script("broken", 'case "$1" in *.9:*) exit 1;; esac; exec "$PROGRAM" "$@"')], [])
