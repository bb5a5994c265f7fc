#!/usr/bin/env python3
"""With a short --search-pause, even the test network's first searches find it ready."""
import os
import sys

sys.dont_write_bytecode = True
sys.path.insert(0, os.path.join(os.path.dirname(os.path.abspath(__file__)), ".."))
import testnet

flags = ["--search-pause=200ms", "--timeout=2s"]
reports = testnet.run(os.environ["PROGRAM"], 300, 30, 3, os.environ["PORT"], flags)
testnet.summarize(reports)

# A node's id depends on the port, so the rows' means do too. This checks each search in them.
distances = [testnet.distance_from_topic(address).bit_length() for address in reports]
for address, lines in reports.items():
    searches = [each for each in lines if "search" in each]
    rounds = [each for each in lines if "advertise" in each]
    assert len(searches) >= 10 and lines[: len(rounds)] == rounds, f"{address}: {lines}"
    radius = rounds[-1]["radius"] if rounds else 252
    for search in searches[:2]:
        asked = sum(distance <= max(radius, min(distances)) for distance in distances)
        radius -= 1
        assert search["advertisers"], f"{address}: {search}"
        assert (search["asked"], search["radius"]) == (asked, radius), f"{address}: {search}"
