# Topic advertisement radius node

A UDP node with which peers find each other by topic. It stores other nodes' advertisements, answers
lookups, and gives a registrant that comes too often a ticket that says when to return. It can also
advertise and search for topics itself, and adapts each topic's search radius to the replies.

## Running it
Build it with `stet build`. Give every node the same list of peers, itself included, and an IP
address of its own. On Linux, any 127.x.y.z address will do:

    peers="--peer 127.0.0.1:9000 --peer 127.0.0.2:9000"
    timeout 7 tmp/main --listen 127.0.0.1:9000 $peers --advertise chat &
    timeout 7 tmp/main --listen 127.0.0.2:9000 $peers --search chat --search-pause 2s

`tmp/main --help` lists the settings. A node runs until SIGTERM, and prints a line of JSON for each
search and each round of registrations:

    {"advertise":"chat","accepted":2,"throttled":0,"silent":0,"radius":253}
    {"search":"chat","advertisers":["127.0.0.1:9000"],"first_found_us":240,"rounds":1,"asked":2,"throttled":0,"silent":0,"radius":251}

`asked`, `accepted`, `throttled` and `silent` count nodes, and `radius` is the radius afterward.
`first_found_us` is the microseconds until the first advertiser came, and is left out if none did.

To compare settings, testnet.py runs 300 nodes on one machine, and prints how quickly their searches
found advertisers. This compares an adapting radius with a fixed one:

    ./testnet.py tmp/main --seconds 20
    ./testnet.py tmp/main --seconds 20 --min-radius 254 --max-radius 254

## How it works
A topic's id is the SHA-256 hash of its name, and a node's is the hash of its address, such as
`127.0.0.1:9000`. A radius is a log distance, from 0 to 256, so each step about halves or doubles the
number of nodes inside it.

An advertiser registers at the `--copies` nodes that are nearest to the topic. A search asks all the
nodes within the radius at once, and then one ring further out at a time, until it finds an
advertiser or has covered `--max-radius`. Each round of lookups or registrations moves the radius by
the first row that fits:

| What nearby nodes did | The radius |
|-|-|
| One of them listed advertisers | shrinks by 1 |
| One of them was throttled | stays |
| In a round of registrations, one of them had a ticket running when it started | stays |
| One of them listed nobody | widens by 1 |
| None of those | stays |

A node is nearby if it's within the radius, or if no node is at a smaller distance from the topic.
That goes by the radius as the round ends, since a search may have moved it meanwhile.

A ticket in reply to a registration runs from its arrival until its wait ends, for that topic alone.
It doesn't affect searches, and `throttled` counts it only in the round that it came in.

## The protocol
A datagram is `TAR1`, a byte for its kind, an 8-byte serial number that the reply repeats, and a
body. Numbers are big-endian, and times are 8 bytes of microseconds. Anything else is ignored.

| Kind | Body |
|-|-|
| 1, lookup | The topic's 32-byte id, and padding to 320 bytes in all |
| 2, listed | Advertisers, in reply to a lookup |
| 3, register | As for a lookup. It advertises the address and port that it came from |
| 4, registered | The advertisement's lifetime, and then the topic's other advertisers |
| 5, ticket | How long to wait |

Advertisers are a byte for their count, at most 16, and then 16 bytes of address and 2 of port for
each. An IPv4 address is in its IPv4-mapped form.

## What's proved and what's tested
Proved:
- The log distance is the position of the highest differing bit. It's symmetric, and zero only for
  equal ids.
- No outcome moves a radius outside its bounds.
- Tickets and silence alone never move a radius, a ticket from inside the radius keeps that round
  from widening it, and adding a ticket to a round never causes a move.
- The running tickets that a round is given stop it from widening the radius if one is from a nearby
  node, and make no other difference. Keeping track of them is only tested.
- No address gets more registrations accepted in any period of `--window` than `--per-window`,
  however many other addresses come. One that keeps to that is let through by its window whenever
  the table of windows has a place for it.
- When a ticket's wait ends, the source's window is open, unless it has registered again meanwhile.
  This assumes a monotonic clock, and each registration checks that the clock hasn't gone back.
- No reply is larger than a request has to be.
- The program's own indexes and arithmetic can't fail, apart from 64-bit counts. Its few calls of
  `panic` say what they assume, and libraries aren't covered.

Only tested:
- That the options and each datagram's sender reach those rules, and that a message, a ticket's wait
  included, reads back as it was written.
- Which nodes are nearby, which tickets are running when a round starts, and the table above. A
  plain model checks those for registrations among generated neighbours.
- That a ticket is no longer than it has to be when the source's own window is what's full.
- That advertisements are found until they expire, and not after.
- Searching and advertising, among scripted neighbours, on a simulated network that loses, repeats
  and reorders datagrams, and with 300 real nodes.
- A real node with 12,000 sources, 100,000 registrations and malformed datagrams. It took 33 MB.
