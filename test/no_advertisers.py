#!/usr/bin/env -S python3 -B
"""In a test network with no advertisers, each search asks everyone and finds nobody."""
import subprocess

from harness import PORT, PROGRAM, testnet, testnet_command


def radius_after_first_search(port):
    """Every round lists nobody, so it widens the radius just if it has a nearby node."""
    addresses = [f"{testnet.host_of(n)}:{port}" for n in range(20)]
    unasked = sorted(testnet.distance_from_topic(each).bit_length() for each in addresses)
    radius, nearest = 252, unasked[0]
    while unasked:
        first = unasked[0]
        unasked = [distance for distance in unasked if distance > max(radius, first)]
        if first <= max(radius, nearest):
            radius = min(radius + 1, 256)
    return radius


# A node's id depends on the port, so the radius does too.
assert radius_after_first_search(9000) == 253

flags = ["--nodes=20", "--advertisers=0", "--seconds=1.5", "--search-pause=1s"]
lines = subprocess.check_output(testnet_command(PROGRAM, flags), text=True).splitlines()
radius = radius_after_first_search(PORT)
assert lines[1].split() == ["1", "20", "0", "-", "20.0", f"{radius}.0"], lines
assert lines[-3:] == [f"registrations {each}: 0" for each in ["accepted", "throttled", "silent"]]
