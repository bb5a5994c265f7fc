# Topic advertisement radius node

This program is a node of a peer-to-peer network in which peers find each other by topic, over UDP.
A node that serves a topic *advertises* it at the nodes whose ids are nearest to the topic's hash,
and a node that *searches* for the topic asks the nodes within a *radius* of that hash. Each node
adapts the radius to the replies that it gets, so that its searches ask few nodes. A node that's
asked to register too often replies with a *ticket*, which says when to come back.

The main rules about the radius, tickets and what a node lists are proved. When a node sends its
requests, and what it prints, are mostly only tested. The
[last section](#whats-proved-and-whats-tested) says which is which.

## Running it
Build the program with `stet build`, and then run these lines. They start a node that stores
advertisements, a second that advertises the topic `chat` there, and a third that searches for it.
The pause lets the first start listening before the second registers. Each node needs an IP address
of its own, and on Linux any 127.x.y.z address will do.

    timeout 5 tmp/main --listen 127.0.0.1:9000 &
    sleep 1
    timeout 4 tmp/main --listen 127.0.0.2:9000 --peer 127.0.0.1:9000 --advertise chat &
    timeout 4 tmp/main --listen 127.0.0.3:9000 --peer 127.0.0.1:9000 --search chat --search-pause 3s

A node runs until it gets SIGTERM, which `timeout` sends here. It logs its address on standard
error, and prints a line of JSON for each round of registrations and each search:

    {"advertise":"chat","accepted":1,"throttled":0,"silent":0,"radius":253}
    {"search":"chat","advertisers":["127.0.0.2:9000"],"first_found_us":430,"rounds":1,"asked":1,"throttled":0,"silent":0,"radius":251}

So the search found the second node. `first_found_us` is how many microseconds that took, which
varies, and it's left out if nobody was found. `asked`, `accepted`, `throttled` and `silent` count
nodes, and `radius` is the topic's radius afterward.

In a real network, give every node the same list of peers, itself included, with a `--peer` for
each. Any node can store, advertise and search at once.

## Options for searches
`tmp/main --help` lists all the options. These three need more explanation.

A search normally stops once it has found an advertiser. With `--want N`, from 1 to 100,000, it goes
on until it has N different advertisers, or has nothing left to ask. `advertisers` has everyone that
it found, each once, even if that's over N. The line also has these fields:
- `pages` counts the requests for further pages of a node's advertisers. They don't count in
  `rounds` or `asked`.
- `enough_us` is the microseconds until the Nth different advertiser came, which may be before its
  round ended. It's left out if there weren't N.
- `ended` is `"enough"` if the search found N. Otherwise it's `"all"` if every peer within
  `--max-radius` either listed under 16 for its lookup or was read to the finish, and `"partial"` if
  not.

With `--read-time`, from 1ms to 24h, a search moves on from a node whose pages it has been reading
for that long. By default there's no such limit, and without `--want` it does nothing.

With `--hold-searches`, a node answers and advertises as usual, but its first `--search-pause` only
starts when its standard input ends.

## Comparing settings in a test network
testnet.py runs 300 nodes on one machine, and prints how quickly their searches found advertisers.
These two runs compare an adapting radius with a fixed one:

    ./testnet.py tmp/main --seconds 20
    ./testnet.py tmp/main --seconds 20 --min-radius 254 --max-radius 254

If it's given `--want`, each row also has the mean number of advertisers found, the median
`enough_us` of the searches that have one, and how many ended each way:

    ./testnet.py tmp/main --seconds 20 --nodes 200 --advertisers 100 --want 50

The advertisers start once the other nodes are listening, nearest to the topic first. If several are
themselves among the `--copies` nearest nodes, each one's first registrations at the later ones are
still silent, and are tried again. That's 15 registrations in this example, and none by default.

No node searches until all are listening and every advertiser has finished its first round of
registrations. The nodes then start their first pauses 2 ms apart, so that their searches don't slow
each other, and `--seconds` counts from the last. If a node exits before the network is ready, or
keeps testnet.py waiting for over `--patience` seconds (30 by default), the run fails with no table.

On SIGINT, SIGTERM or SIGHUP, testnet.py stops every node that it started, waits for them, and ends
by that signal with no table. However a run ends, a node that hasn't stopped after `--patience`
seconds is killed, and the run fails.

## How it works
### Ids and the radius
A topic's id is the SHA-256 hash of its name, and a node's is the hash of its address, such as
`127.0.0.1:9000`. A radius is a log distance, from 0 to 256, so each step about halves or doubles
the number of nodes inside it.

An advertiser registers at the `--copies` nodes that are nearest to the topic. A search asks all the
nodes within the radius at once, and then one ring further out at a time, until it finds an
advertiser, or `--want` of them, or has covered `--max-radius`. It sends each node at most one
lookup. Each round of lookups or registrations moves the radius by the first row that fits:

| What nearby nodes did | The radius |
|-|-|
| One of them listed advertisers | shrinks by 1 |
| One of them was throttled | stays |
| In a round of registrations, one of them had a ticket running when it started | stays |
| One of them listed nobody | widens by 1 |
| None of those happened | stays |

A node is nearby if it's within the radius, or if no node is at a smaller distance from the topic.
That goes by the radius as the round ends, since a search may have moved it meanwhile.

### Windows and tickets
A node keeps a *window* for each source address, which accepts `--per-window` registrations in any
period of `--window`, and it answers any more with a ticket. It keeps up to `--max-sources` windows.
After that, a new source replaces one that's *idle*, which means that no accepted registration still
counts in it. If none is idle, the newcomer gets a ticket for a whole `--window`.

A ticket in reply to a registration runs from its arrival until its wait ends, and for at least 100
ms, for that topic alone. It doesn't affect searches, and `throttled` counts it only in the round
that it came in.

### Quiet peers
A peer is *quiet* for a topic if this node's latest lookup to it for that topic got no reply that
counts. None starts quiet, and any reply to a later lookup for the topic ends it, a ticket too. If
every node in a round of a search is quiet, the round takes in the next ring as well, and so on,
until it has a node that isn't quiet or has covered `--max-radius`. That's still one round. Quiet
peers are asked and counted like any others, and don't change which nodes are nearby.

### Reading
If a round ends with a search still short of `--want`, the search *reads* each node whose lookup in
that round listed 16, before any further round. It reads one node at a time, nearest first. The
first page is from all zeros, each further one is from the last advertiser of the page before, and a
page of under 16 finishes the node. A ticket, or no reply within `--timeout`, ends that node's
reading with no retry, and counts once in `throttled` or `silent`. Once the search has enough, it
asks for no page and starts no round. Pages never change the radius or who is quiet.

A node's `--read-time` starts when its first page is requested, afresh in each search. Once it has
passed, the search requests no further page of that node, keeps what it listed, and goes on. A page
that's already been requested is still waited for, up to `--timeout`, and counts as any other.
Running out of time doesn't count in `throttled` or `silent`. But the node wasn't read to the
finish, so a search that ends short is `"partial"`.

## Limits
### Searching
- Reading favors low addresses. It starts from the lowest and stops at `--want`, so a search that
  wants fewer than there are finds those most often. Each port counts as an advertiser, so one low
  address with many ports can fill most of such a search.
- A node saves nothing, and doesn't say that it has just started. So after its only peer restarts, a
  search says `"all"` and finds nobody until the advertisers renew.
- A search that can't find `--want` advertisers asks every peer within `--max-radius`, and reads all
  whose lists were full, each time. A smaller `--max-radius` or `--want` makes that cheaper.
- A slow peer can take up to `--timeout` for each page, and there's a page for each 16 of `--want`.
  With the default timeout and the largest `--want`, that's 52 minutes for one peer. Set
  `--read-time` to move on sooner: reading a peer then takes at most that plus one `--timeout`,
  apart from waits behind this node's other requests. But each search starts again from the lowest
  address, so advertisers that only a slow peer holds may never be reached.
- A round lasts until its slowest reply, or `--timeout`. So the first search after a peer dies is
  slow, unless another node in that round lists an advertiser. So is any search that has to go on
  past a round with a dead node in it. A shorter `--timeout` shortens the wait, and a larger
  `--min-radius` avoids it where that puts a live node with the advertisement in the first round.

### Advertising
- An advertiser obeys a ticket or a lifetime of up to 31 years, so one reply can keep it away from
  that peer for good.
- An advertiser gets past dead peers only `--copies` at a time, and each such round takes a whole
  `--timeout`. With the nearest 299 of 300 dead, its first registration was accepted after 19 s.
- A node's topics don't take turns at a peer's window, and a renewal has no priority. With the
  default options, a peer can keep 30 of one node's topics renewed. With more, and no other peer to
  stand in, some advertisements lapse, and some topics may never be accepted. Raise the peers'
  `--per-window` to at least the number of topics, times `--window`, over half of `--ad-lifetime`.

### Storing advertisements
- A ticket holds no place in the table of windows. While `--max-sources` addresses keep registering,
  a newcomer gets ticket after ticket. Set `--max-sources` to at least the number of addresses that
  register.
- A renewal takes room until the earlier registration expires, and a node has room for 100,000. So
  with a large `--per-window`, one address can renew one advertisement until everyone else is shut
  out. An address can hold `--per-window` registrations for each `--window`, or part of one, in
  `--ad-lifetime`. That's 60 by default, so it takes 1,667 addresses. Keep `--per-window` low enough
  that all the addresses that register can't hold 100,000 together.
- A newcomer at a full table can make a node look through all its windows, if all have been used
  again since it last looked. That took under 1 ms with the default `--max-sources`, and 0.2 s with
  1,000,000.

### Load
- A node's requests take turns to go out, and pages and renewals have no priority. With hundreds of
  searched topics and dead peers, the waits can take seconds. They can then use up `--read-time` and
  cut readings short, or let short advertisements lapse, and the node can take hundreds of
  megabytes.
- A peer that takes over 2 ms to reply isn't waited for, since it may be dead. So a node with
  thousands of topics can send it 32,000 requests a second, and if it can't keep up, it drops some.
- Lookups are never throttled, so a flood of them can make a node's own searches count live peers as
  silent.
- If a node's output is read slowly or not at all, the node stops answering for up to 5 s a minute,
  and drops lines. Once it has dropped one, it exits with code 101 on SIGTERM.

### The test network
- testnet.py is for one topic. If it's given another `--search`, its rows mix the two.

## The protocol
A datagram is `TAR1`, a byte for its kind, an 8-byte serial number that the reply repeats, and a
body. Numbers are big-endian, and times are 8 bytes of microseconds, up to 10^15 (31 years).
Anything else is ignored.

| Kind | Body |
|-|-|
| 1, lookup | The topic's 32-byte id, and padding to 320 bytes in all |
| 2, listed | Advertisers, in reply to a lookup or a page |
| 3, register | As for a lookup. It advertises the address and port that it came from |
| 4, registered | The advertisement's lifetime, and then the topic's other advertisers |
| 5, ticket | How long to wait |
| 6, page | The topic's id, a position of 18 bytes that's written as an advertiser is, and padding to 320 bytes |

Advertisers are a byte for their count, at most 16, and then 16 bytes of address and 2 of port for
each. An IPv4 address is in its IPv4-mapped form.

The reply to a page lists the topic's first 16 live advertisers whose 18 bytes sort strictly after
the position, ascending, or all those if there are fewer. The asker is left out. The position
needn't be an advertiser, and all zeros starts from the beginning. Like a lookup, a page is never
throttled and uses no window. An asker ignores a page that isn't strictly ascending and wholly after
its position.

## What's proved and what's tested
The proofs are about one run of a node. A restart forgets its windows and advertisements, so each
address gets a whole allowance again, and nobody is listed until they register again.

### The radius
These are proved:
- The log distance is the position of the highest differing bit. It's symmetric, and zero only for
  equal ids. A topic's nodes are the peers within `--max-radius`, each once, in order of that
  distance.
- No outcome moves a radius outside its bounds, which are those of the options.
- Tickets and silence alone never move a radius, a ticket from inside the radius keeps that round
  from widening it, and adding a ticket to a round never causes a move.
- Each round of lookups or registrations moves its topic's radius by the table above, using the
  replies that the round got. Nothing else moves it, so no page does.
- For registrations, that covers every ticket that the advertiser has been given for the topic. A
  nearby node's running ticket stops a round from widening the radius, and once none is running,
  empty replies widen it. A search goes by its own round's tickets alone.

The proofs stop at the rounds that are run. Which nodes an advertiser asks, when, and what's printed
are only tested. So is that it stays away until its ticket ends, that it returns in time, and that
no round widens the radius in between.

### Quiet peers
These are proved:
- A round of a search has a peer that isn't quiet, or else goes out to the furthest peer within
  `--max-radius`.
- The rule that chooses a round leaves a peer for later just if it's outside the radius, and further
  out than an unasked peer that isn't quiet.

Keeping track of which peers are quiet is only tested. So is that a search chooses each round by the
current radius, goes on until it has enough advertisers, and sends each node at most one lookup.

### Windows and tickets
These are proved:
- No address gets more registrations accepted in any period of `--window` than `--per-window`,
  however many other addresses come.
- An address that keeps to that is accepted, if the node has room for the advertisement and the
  address has a place in the table of windows. With a `--per-window` above 64, it has to keep to it
  over a period that's longer by a 64th, plus 1 ms.
- An address has a place while one of its registrations is in its window, and always does if no more
  than `--max-sources` addresses register.
- A newcomer gets a place if any window is idle. So it's refused one only while `--max-sources`
  addresses each have an accepted registration that may still count.
- A source that returns when its ticket ends, or later, is accepted, unless the node has accepted
  some registration meanwhile. Another address's can't close its window, but can take the last room
  for an advertisement, or the place that it needs. **So in a table that's full of busy sources, a
  newcomer can get tickets without end** (see Limits).
- A ticket lasts at most `--window` or `--ad-lifetime`, whichever is longer. If the source has a
  place and there's room for its advertisement, the ticket ends just as its window opens.

That a newcomer's ticket from a busy table is for a whole `--window` is only tested.

### Advertisements
These are proved:
- A reply lists only live advertisers: those that were accepted for the topic, and whose lifetime
  hasn't ended. It lists each once, and never the asker.
- The reply to a lookup or an accepted registration lists all the others, or 16 if there are more.
- A page lists the first 16 of them after its position, ascending, or all if there are fewer.
- A lookup or a page is never throttled and uses no window, and a registration that gets a ticket
  stores and renews nothing.

That lookups list each of over 16 advertisers sooner or later is only tested. So is that positions
sort as their 18 bytes do, and that a page costs about what a lookup does.

### Reading
A *reading* is the run of pages that a search asks one node for. These are proved:
- A reading starts from all zeros, and only goes on from the last advertiser of a full page.
- If the node runs this program and is read to the finish, its pages list each advertiser that stays
  live meanwhile exactly once, whoever else registers, renews or expires. That leaves out the asker,
  and an address and port of all zeros.
- A search never says `"all"` if a peer within `--max-radius` was throttled, silent, unasked or left
  unread. It says `"enough"` just if it lists at least `--want` advertisers.
- A page is ignored unless it's strictly ascending and wholly after its position. Given only such
  pages, a reading makes no more requests than `--want` over 16, rounded up.
- A reading sends no further page once the clock shows that its `--read-time` has passed. No page is
  refused for lack of time before then, or if it's the first, or without `--read-time`.

These are only tested:
- A search reads each node that it should, just once, nearest first, and keeps on while there are
  pages and time left. So it isn't proved that every node gets its whole `--read-time` and no more.
- The clock is read after a page's wait for its turn, and not before.
- A search ends, stops as soon as it has enough, and does say `"all"` when it may.
- Its line has just the advertisers that peers listed, each once, with the right times and counts.

### Datagrams
These are proved:
- Every request and reply reads back as it was written, unless it lists an IPv6 address that's
  IPv4-mapped. So a ticket's datagram says the whole wait that the proofs above are about.
- A reply whose datagram has a time over 10^15 microseconds is ignored.
- Each request that's read from a sender with an address is answered once, by those rules, at that
  sender, and in no more bytes than it had.
- Only the first reply of the right kind from the node that was asked counts, and it's unchanged. A
  page that's out of order isn't taken as the first.
- No datagram ends the loop that reads them, and no request makes the code that decodes or decides
  it panic. The proof leaves out one panic, in a library's map when it reaches 2^48 entries. That
  map is proved to have at most 100,000.
- Elsewhere, the program's own indexes and arithmetic can't fail, apart from 64-bit counts. Its few
  calls of `panic` say what they assume, and libraries aren't covered.

The proofs stop at the socket. That datagrams have the layout given above, that a request goes to
the right peer and its reply is picked up, and that no reply stops a search or an advertiser are
only tested.

### Assumed, and checked at run time
The proofs about time assume that the monotonic clock never goes back, and reads from 0 to about 285
years. Each request and each round of registrations checks that it hasn't gone back, and panics if
it has.

### Also only tested
- Main starts all this with the options that it was given, and keeps one set of windows,
  advertisements and radii for the whole run.
- Searching and advertising work among scripted and generated neighbours, on a simulated network
  that loses, repeats and reorders datagrams, and with 300 real nodes.
- A node with up to 10,000 topics loses no reply to its own bursts of requests, and counts none as
  silent because it was too busy to read it.
- The test network starts no search until it's ready, however slow its nodes are to start, and no
  node outlives a run.
- Expired advertisements give their memory back.
- A real node copes with 12,000 sources, 100,000 registrations and malformed datagrams. It took
  41 MB.
- A search finds all of a real node's 100,000 advertisers. It took 0.1 to 0.2 s, and printed 2 MB.

`stet prove` checks the proofs, and `stet test --scripts` runs the tests.
