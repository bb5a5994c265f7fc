#!/usr/bin/env -S python3 -B
"""Runs 300 real nodes, whose windows are so small that advertisers get tickets."""
from harness import PORT, PROGRAM, testnet

flags = ["--search-pause=1s", "--ad-lifetime=4s", "--window=3s", "--per-window=1"]
reports = testnet.run(PROGRAM, 300, 30, 12, PORT, flags)
testnet.summarize(reports)

advertisers = set(list(reports)[:30])
seen = set()
for address, lines in reports.items():
    searches = [each for each in lines if "search" in each]
    found = {advertiser for each in searches for advertiser in each["advertisers"]}
    assert found, f"{address} found nobody"
    assert found <= advertisers - {address}, f"{address} found {found}"
    assert all(248 <= each["radius"] <= 256 for each in lines), f"{address} left its bounds"
    seen |= found

assert seen == advertisers, f"nobody found {advertisers - seen}"
assert any(each["throttled"] for lines in reports.values() for each in lines), "no tickets"
