#!/usr/bin/env -S python3 -B
"""Runs 60 real nodes whose searches want more advertisers than the 40 that there are."""
from harness import PORT, PROGRAM, testnet

# Only the nearest node holds advertisements, so it has to be listening first, and to be read.
flags = ["--want=41", "--copies=1", "--search-pause=1s", "--timeout=2s"]
reports = testnet.run(PROGRAM, 60, 40, 6, PORT, flags)
testnet.summarize(reports)

advertisers = set(list(reports)[:40])
for address, lines in reports.items():
    rounds = [(each["accepted"], each["silent"]) for each in lines if "advertise" in each]
    assert rounds == [(1, 0)] * (address in advertisers), f"{address} registered with {rounds}"
    last = [each for each in lines if "search" in each][-1]
    assert sorted(last["advertisers"]) == sorted(advertisers - {address}), f"{address}: {last}"
    assert (last["ended"], last["asked"], last["pages"]) == ("all", 60, 3), f"{address}: {last}"
