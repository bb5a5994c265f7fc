#!/usr/bin/env -S python3 -B
"""No node outlives a run of the test network, and nohup keeps a run going."""
import os
import random
import signal
import subprocess
import time
from signal import SIGHUP, SIGINT, SIGTERM

from harness import PORT, PROGRAM, program_with, testnet_command

SMALL = ["--nodes=20", "--advertisers=3"]

# A run would inherit it if this script ignored one of these.
for number in [SIGHUP, SIGINT, SIGTERM]:
    signal.signal(number, signal.default_int_handler)


def kill_group(group):
    """Returns whether any process was in it."""
    try:
        os.killpg(group, signal.SIGKILL)
    except ProcessLookupError:
        return False
    return True


def run(command, signals):
    """Sends each signal after its delay. Returns the run's exit code and table."""
    network = subprocess.Popen(command, stdout=subprocess.PIPE, start_new_session=True)
    try:
        for delay, number in signals:
            time.sleep(delay)
            network.send_signal(number)
        table, _ = network.communicate(timeout=25)
    finally:
        has_strays = kill_group(network.pid)
    assert not has_strays, f"nodes outlived {command} with {signals}"
    return network.returncode, table


def expect_stop(program, flags, signals):
    code, table = run(testnet_command(program, [*flags, "--seconds=30"]), signals)
    assert code != 0 and not table, f"{flags} with {signals} gave {code} and {table}"


def expect_table(flags):
    code, table = run(testnet_command(PROGRAM, [*flags, "--seconds=0"]), [])
    assert code == 0 and table.startswith(b"search"), f"{flags} gave {code} and {table}"


for number in [SIGTERM, SIGHUP]:
    expect_stop(PROGRAM, SMALL, [(2, number)])
    expect_table(SMALL)
expect_stop(PROGRAM, [], [(0.3, SIGTERM)])
expect_table([])

# Any of the signals may come at any moment, and more may come while the nodes are being stopped.
rng = random.Random(PORT)
for _ in range(20):
    delays = [rng.uniform(0, 0.4), *(rng.uniform(0, 0.003) for _ in range(rng.randrange(4)))]
    signals = [(delay, rng.choice([SIGHUP, SIGINT, SIGTERM])) for delay in delays]
    expect_stop(PROGRAM, [f"--nodes={rng.randint(30, 100)}"], signals)

# Nor does a node that won't stop outlive a run, whether that fails or is stopped.
stubborn = program_with(dict.fromkeys(range(20), "trap '' TERM; exec sleep 60"))
expect_stop(stubborn, [*SMALL, "--patience=1"], [])
expect_stop(stubborn, [*SMALL, "--patience=1"], [(0.5, SIGINT), (0.3, SIGINT)])

# Nor do the others, when one fails as it starts.
expect_stop(program_with({8: "exit 1", 258: "exit 1"}), [], [])

# Under nohup, SIGHUP changes nothing.
command = testnet_command(PROGRAM, [*SMALL, "--seconds=3", "--search-pause=1s"])
code, table = run(["nohup", *command], [(1.5, SIGHUP)])
assert code == 0 and table.splitlines()[1].split()[:3] == [b"1", b"20", b"20"], (code, table)
assert b"registrations accepted: 24\n" in table, table
