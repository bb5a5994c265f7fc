#!/usr/bin/env -S python3 -B
"""Checks the test network's summary of some made-up searches."""
import contextlib
import io

from harness import testnet


def search(found, **fields):
    first = {"first_found_us": 10 * found} if found else {}
    return dict(search="chat", advertisers=["a"] * found, asked=2, radius=250, **first, **fields)


def rows(*by_node):
    with contextlib.redirect_stdout(io.StringIO()) as output:
        testnet.summarize(dict(enumerate(by_node)))
    header, *lines = output.getvalue().splitlines()[:-3]
    assert all(len(line) == len(header) for line in lines)
    return [" ".join(line.split()) for line in lines]


assert rows([search(3), search(0)], [search(0)]) == ["1 2 1 30 2.0 250.0", "2 1 0 - 2.0 250.0"]
assert rows(
    [search(5, ended="enough", enough_us=100), search(4, ended="all")],
    [search(9, ended="enough", enough_us=300)],
    [search(0, ended="partial")],
) == ["1 3 2 70 2.0 250.0 4.7 200 2 0 1", "2 1 1 40 2.0 250.0 4.0 - 0 1 0"]
