#!/usr/bin/env python3
"""With a short --search-pause, even the test network's first searches find it ready."""
import os
import sys

sys.dont_write_bytecode = True
sys.path.insert(0, os.path.join(os.path.dirname(os.path.abspath(__file__)), ".."))
import testnet

flags = ["--search-pause=200ms", "--timeout=2s"]
reports = testnet.run(os.environ["PROGRAM"], 300, 30, 3, os.environ["PORT"], flags)
testnet.summarize(reports)

# A node's id depends on the port, so the rows' means do too. This checks each search in them.
distances = [testnet.distance_from_topic(address).bit_length() for address in reports]
for address, lines in reports.items():
    searches = [at for at, each in enumerate(lines) if "search" in each]
    assert len(searches) >= 10, f"{address}: {lines}"
    assert (searches[0] > 0) == (address in list(reports)[:30]), f"{address}: {lines}"
    for at in searches[:2]:
        search, before = lines[at], lines[at - 1]["radius"] if at else 252
        asked = sum(distance <= max(before, min(distances)) for distance in distances)
        assert search["advertisers"] and search["asked"] == asked, f"{address}: {search}"
        assert search["radius"] == max(before - 1, 248), f"{address}: {search}"
