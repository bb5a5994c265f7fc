#!/usr/bin/env -S python3 -B
"""With a short --search-pause, even the test network's first searches find it ready."""
from harness import PORT, PROGRAM, testnet

flags = ["--search-pause=200ms", "--timeout=2s"]
reports = testnet.run(PROGRAM, 300, 30, 3, PORT, flags)
testnet.summarize(reports)

# A node's id depends on the port, so the rows' means do too. This checks each search in them.
distances = [testnet.distance_from_topic(address).bit_length() for address in reports]
for address, lines in reports.items():
    searches = [at for at, each in enumerate(lines) if "search" in each]
    assert len(searches) >= 10, f"{address}: {lines}"
    assert (searches[0] > 0) == (address in list(reports)[:30]), f"{address}: {lines}"
    for at in searches[:2]:
        search, before = lines[at], lines[at - 1]["radius"] if at else 252
        asked = sum(distance <= max(before, min(distances)) for distance in distances)
        assert search["advertisers"] and search["asked"] == asked, f"{address}: {search}"
        assert search["radius"] == max(before - 1, 248), f"{address}: {search}"
