#!/usr/bin/env -S python3 -B
"""How a real node starts when its address is taken, or its input is unreadable or empty."""
import os
import subprocess

from harness import LISTED, LOOKUP, address, ask, client_at, first_reports, node_command, running

NODE = "127.0.0.2"
SEARCHING = [f"--peer={address(NODE)}", "--search=chat", "--search-pause=100ms"]


def fail_to_start(flags, stdin):
    """Returns what the node said on standard error."""
    command = node_command(NODE, flags)
    result = subprocess.run(command, stdin=stdin, capture_output=True, text=True, timeout=30)
    assert (result.returncode, result.stdout) == (1, ""), result
    return result.stderr


def address_in_use():
    with running(NODE, []), client_at("127.0.0.1") as client:
        assert "the address is already in use" in fail_to_start([], subprocess.DEVNULL)
        assert ask(client, NODE, LOOKUP, "chat") == (LISTED, b"\0")


def unreadable_input():
    folder = os.open(".", os.O_RDONLY)
    assert "listening" in fail_to_start([*SEARCHING, "--hold-searches"], folder)
    os.close(folder)


def empty_input():
    [search] = first_reports(NODE, [*SEARCHING, "--hold-searches"], 1)
    assert (search["search"], search["asked"], search["silent"]) == ("chat", 1, 0), search
    assert [search] == first_reports(NODE, SEARCHING, 1)


address_in_use()
unreadable_input()
empty_input()
